06fb21ff {"run":"8cceec5632992adb81dbb3c62094653b","at":"2027-01-09T01:13:36.465292Z","recipe":{"glass_index":1.52,"materials":{"TiO2":{"index":2.35,"nm_per_second":0.300},"SiO2":{"index":1.46,"nm_per_second":0.800},"MgF2":{"index":1.38,"nm_per_second":1.000}},"layers":[{"material":"MgF2","nm":99.600},{"material":"TiO2","nm":58.500}],"tolerance":[{"from_nm":680,"to_nm":680,"step_nm":5,"min_percent":36.4,"max_percent":100},{"from_nm":430,"to_nm":430,"step_nm":5,"min_percent":31.2,"max_percent":32.9}],"readings":{"shortest_seconds":10,"longest_seconds":10}}}
75d0b25f {"at":"2027-01-01T00:00:00Z","event":{"exposure":{"step":1,"revision":0,"layer":1,"material":"MgF2","nm_per_second":1.0,"seconds":10,"limit":99.6}}}
