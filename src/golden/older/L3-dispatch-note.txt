DISPATCH NOTE FOR LOT L3

Date        2027-01-08
From        Sefwi
To          Tema
Vehicle
Net weight  1,000.00 kg
Moisture    7.5%
Status      Certified

Traced to  Delivered   Certified   Dry kg   Share
D1 Ama     2027-01-08  yes          0.000   0.00%
D2 Esi     2027-01-08  yes          0.000   0.00%
D3 Kofi    2027-01-08  yes          0.739   0.08%
D4 Yaw     2027-01-08  yes        924.260  99.92%
Total                             925.000

Sent by ______________________    Received by ______________________
