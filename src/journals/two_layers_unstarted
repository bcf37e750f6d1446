8e114dd4 {"run":"4fa84bfa129d7fe0fc5ee59da44d958e","at":"2027-01-08T21:48:13.390567Z","recipe":{"glass_index":1.52,"materials":{"SiO2":{"index":1.46,"nm_per_second":0.800},"MgF2":{"index":1.38,"nm_per_second":1.000}},"layers":[{"material":"SiO2","nm":5.000},{"material":"MgF2","nm":97.000}],"tolerance":[{"from_nm":500,"to_nm":600,"step_nm":5,"min_percent":0,"max_percent":1.5}],"readings":{"shortest_seconds":1,"longest_seconds":10}}}
