8cf8d558 {"run":"728cafca9d095082b048175683f94c13","at":"2027-01-09T01:13:36.488609Z","recipe":{"glass_index":1.52,"materials":{"TiO2":{"index":2.35,"nm_per_second":0.300},"SiO2":{"index":1.46,"nm_per_second":0.800},"MgF2":{"index":1.38,"nm_per_second":1.000}},"layers":[{"material":"TiO2","nm":58.500}],"tolerance":[{"from_nm":450,"to_nm":700,"step_nm":5,"min_percent":29.6,"max_percent":100}],"readings":{"shortest_seconds":1,"longest_seconds":10}}}
22b5be60 {"at":"2027-01-01T00:00:00Z","event":{"exposure":{"step":1,"revision":0,"layer":1,"material":"TiO2","nm_per_second":0.3,"seconds":10,"limit":58.5}}}
