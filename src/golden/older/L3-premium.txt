PREMIUM FOR LOT L3
GHS 1,000.00 from Tema

Farmer   Dry kg   Share       GHS  Received
Ama       0.000   0.00%      0.00  ____________
Esi       0.000   0.00%      0.00  ____________
Kofi      0.739   0.08%      0.80  ____________
Yaw     924.260  99.92%    999.20  ____________
Total   925.000          1,000.00
