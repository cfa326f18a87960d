DISPATCH NOTE FOR LOT L1

Date        2027-01-08
From        Sefwi
To          Tema
Vehicle
Net weight  999.00 kg
Moisture    7.5%
Status      Certified

Traced to  Delivered   Certified   Dry kg   Share
D1 Ama     2027-01-08  yes        554.445  60.00%
D2 Esi     2027-01-08  yes        369.630  40.00%
Total                             924.075

Sent by ______________________    Received by ______________________
