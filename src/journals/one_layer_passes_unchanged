c7e9b025 {"run":"a656e833d3d76ad57fb23fffa8822e5a","at":"2027-01-09T01:13:36.482145Z","recipe":{"glass_index":1.52,"materials":{"TiO2":{"index":2.35,"nm_per_second":0.300},"SiO2":{"index":1.46,"nm_per_second":0.800},"MgF2":{"index":1.38,"nm_per_second":1.000}},"layers":[{"material":"TiO2","nm":58.500}],"tolerance":[{"from_nm":510,"to_nm":510,"step_nm":5,"min_percent":31.72,"max_percent":100},{"from_nm":690,"to_nm":690,"step_nm":5,"min_percent":30.29,"max_percent":100}],"readings":{"shortest_seconds":5,"longest_seconds":5}}}
7d86fc07 {"at":"2027-01-01T00:00:00Z","event":{"exposure":{"step":1,"revision":0,"layer":1,"material":"TiO2","nm_per_second":0.3,"seconds":5,"limit":58.5}}}
