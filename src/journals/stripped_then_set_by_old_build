105b09df {"run":"5e1f0c7a9b3d4e6f8a0b1c2d3e4f5a6b","at":"2027-01-05T08:00:00.123456Z","recipe":{"glass_index":1.52,"materials":{"TiO2":{"index":2.35,"nm_per_second":2},"SiO2":{"index":1.46,"nm_per_second":10}},"layers":[{"material":"TiO2","nm":16},{"material":"SiO2","nm":123}],"tolerance":[{"from_nm":540,"to_nm":560,"step_nm":10,"min_percent":0,"max_percent":0.25}],"readings":{"shortest_seconds":10,"longest_seconds":10}}}
d89ce8f7 {"at":"2027-01-05T08:01:00.123456Z","event":{"exposure":{"step":1,"revision":0,"layer":1,"material":"TiO2","nm_per_second":2,"seconds":10,"limit":16}}}
5c58ddec {"at":"2027-01-05T08:02:00.123456Z","event":{"reading":{"step":1,"growth":16}}}
633c4aa1 {"at":"2027-01-05T08:03:00.123456Z","event":{"finished":{"layer":1,"thickness":{"low":16,"high":16}}}}
e684b54a {"at":"2027-01-05T08:04:00.123456Z","event":"paused"}
6c6c845c {"at":"2027-01-05T08:05:00.123456Z","event":{"setting":{"revision":1,"layer":2,"nm":12.3}}}
5cff7e70 {"at":"2027-01-05T08:06:00.123456Z","event":{"strip":{"closest":[12.3]}}}
41a1ad20 {"at":"2027-01-05T08:07:00.123456Z","event":{"setting":{"revision":2,"layer":2,"nm":123}}}
