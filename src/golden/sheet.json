{"deliveries":[{"date":"2027-01-08","farmer":"Ɛsi Ofori","weighing":{"weight":120.00,"moisture":10.0},"is_certified":true,"is_struck_out":false},{"date":"2027-01-08","farmer":"Yaw","weighing":{"weight":50.00,"moisture":8.0},"is_certified":false,"is_struck_out":true}],"lots":[{"number":1,"draws":[{"source":"D1","weight":100.00}],"weighing":{"weight":96.00,"moisture":7.5},"dispatch":{"date":"2027-01-08","sender":"Sefwi","buyer":"Tema","vehicle":"GT 1","premium":178.50}},{"number":2,"draws":[{"source":"L1","weight":6.00}]}]}