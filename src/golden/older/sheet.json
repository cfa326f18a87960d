{"deliveries":[{"date":"2027-01-08","farmer":"Ama","weighing":{"weight":600.00,"moisture":7.5},"is_certified":true,"is_struck_out":false},{"date":"2027-01-08","farmer":"Esi","weighing":{"weight":400.00,"moisture":7.5},"is_certified":true,"is_struck_out":false},{"date":"2027-01-08","farmer":"Kofi","weighing":{"weight":999.00,"moisture":7.5},"is_certified":true,"is_struck_out":false},{"date":"2027-01-08","farmer":"Yaw","weighing":{"weight":999.20,"moisture":7.5},"is_certified":true,"is_struck_out":false},{"date":"2027-01-08","farmer":"Akosua Frimpong Mensah 0412","weighing":{"weight":1000.00,"moisture":7.5},"is_certified":true,"is_struck_out":false}],"lots":[{"number":1,"draws":[{"source":"D1","weight":600.00},{"source":"D2","weight":400.00}],"weighing":{"weight":1000.00,"moisture":7.5},"dispatch":{"date":"2027-01-08","sender":"Sefwi","buyer":"Tema","vehicle":"","premium":0.00}},{"number":4,"draws":[{"source":"D5","weight":1000.00}],"weighing":{"weight":1010.00,"moisture":7.5}},{"number":2,"draws":[{"source":"D3","weight":999.00},{"source":"L1","weight":1.00}],"weighing":{"weight":1000.00,"moisture":7.5}},{"number":5,"draws":[{"source":"L4","weight":1010.00}],"weighing":{"weight":1020.10,"moisture":7.5},"dispatch":{"date":"2027-01-08","sender":"Sefwi","buyer":"Tema","vehicle":"","premium":0.00}},{"number":3,"draws":[{"source":"D4","weight":999.20},{"source":"L2","weight":0.80}],"weighing":{"weight":1000.00,"moisture":7.5},"dispatch":{"date":"2027-01-08","sender":"Sefwi","buyer":"Tema","vehicle":"","premium":1000.00}}]}