DISPATCH NOTE FOR LOT L5

Date        2027-01-08
From        Sefwi
To          Tema
Vehicle
Net weight  1,020.10 kg
Moisture    7.5%
Status      Certified

Traced to                  Delivered   Certified   Dry kg   Share
D5 Akosua Frimpong Mensah  2027-01-08  yes        925.000  98.03%
  0412
Unexplained gain                                   18.593   1.97%
Total                                             943.593

Sent by ______________________    Received by ______________________
