f18df6d0 {"run":"2340a88b1fb9b59b45966c2cdd855133","at":"2027-01-09T01:13:36.572676Z","recipe":{"glass_index":1.52,"materials":{"TiO2":{"index":2.35,"nm_per_second":0.300},"SiO2":{"index":1.46,"nm_per_second":0.800},"MgF2":{"index":1.38,"nm_per_second":1.000}},"layers":[{"material":"MgF2","nm":100.000}],"tolerance":[{"from_nm":540,"to_nm":560,"step_nm":5,"min_percent":0,"max_percent":1.3}],"readings":{"shortest_seconds":1,"longest_seconds":10}}}
e805d16c {"at":"2027-01-09T01:13:36.596903Z","event":{"setting":{"revision":1,"layer":1,"nm":299.000}}}
f8b01dbc {"at":"2027-01-01T00:00:00Z","event":{"exposure":{"step":1,"revision":1,"layer":1,"material":"MgF2","nm_per_second":1.0,"seconds":10,"limit":299.0}}}
aa4034cd {"at":"2027-01-01T00:00:00Z","event":{"reading":{"step":1,"growth":10.184}}}
6e56b14c {"at":"2027-01-01T00:00:00Z","event":{"exposure":{"step":2,"revision":1,"layer":1,"material":"MgF2","nm_per_second":1.0,"seconds":10,"limit":288.816}}}
8e650eb3 {"at":"2027-01-01T00:00:00Z","event":{"reading":{"step":2,"growth":10.2}}}
1cca6dbf {"at":"2027-01-01T00:00:00Z","event":{"exposure":{"step":3,"revision":1,"layer":1,"material":"MgF2","nm_per_second":1.0,"seconds":10,"limit":278.616}}}
a2b29637 {"at":"2027-01-01T00:00:00Z","event":{"reading":{"step":3,"growth":10.2}}}
e2ca9d02 {"at":"2027-01-01T00:00:00Z","event":{"exposure":{"step":4,"revision":1,"layer":1,"material":"MgF2","nm_per_second":1.0,"seconds":10,"limit":268.416}}}
03e3fc43 {"at":"2027-01-01T00:00:00Z","event":{"reading":{"step":4,"growth":10.2}}}
a4ea8e58 {"at":"2027-01-01T00:00:00Z","event":{"exposure":{"step":5,"revision":1,"layer":1,"material":"MgF2","nm_per_second":1.0,"seconds":10,"limit":258.216}}}
ea8ea112 {"at":"2027-01-01T00:00:00Z","event":{"reading":{"step":5,"growth":10.2}}}
5fed6d95 {"at":"2027-01-01T00:00:00Z","event":{"exposure":{"step":6,"revision":1,"layer":1,"material":"MgF2","nm_per_second":1.0,"seconds":10,"limit":248.016}}}
132a4907 {"at":"2027-01-01T00:00:00Z","event":{"reading":{"step":6,"growth":10.2}}}
a0030a74 {"at":"2027-01-01T00:00:00Z","event":{"exposure":{"step":7,"revision":1,"layer":1,"material":"MgF2","nm_per_second":1.0,"seconds":10,"limit":237.816}}}
ecdcfb80 {"at":"2027-01-01T00:00:00Z","event":{"reading":{"step":7,"growth":10.2}}}
1f5a1ba8 {"at":"2027-01-01T00:00:00Z","event":{"exposure":{"step":8,"revision":1,"layer":1,"material":"MgF2","nm_per_second":1.0,"seconds":10,"limit":227.616}}}
4d1b70e3 {"at":"2027-01-01T00:00:00Z","event":{"reading":{"step":8,"growth":10.2}}}
95081024 {"at":"2027-01-01T00:00:00Z","event":{"exposure":{"step":9,"revision":1,"layer":1,"material":"MgF2","nm_per_second":1.0,"seconds":10,"limit":217.416}}}
aca08f1b {"at":"2027-01-01T00:00:00Z","event":{"reading":{"step":9,"growth":10.2}}}
a7f6a693 {"at":"2027-01-01T00:00:00Z","event":{"exposure":{"step":10,"revision":1,"layer":1,"material":"MgF2","nm_per_second":1.0,"seconds":10,"limit":207.216}}}
b4180dac {"at":"2027-01-01T00:00:00Z","event":{"reading":{"step":10,"growth":10.2}}}
4d408450 {"at":"2027-01-01T00:00:00Z","event":{"exposure":{"step":11,"revision":1,"layer":1,"material":"MgF2","nm_per_second":1.0,"seconds":10,"limit":197.016}}}
3332cbc6 {"at":"2027-01-01T00:00:00Z","event":{"reading":{"step":11,"growth":10.2}}}
1fa47b73 {"at":"2027-01-01T00:00:00Z","event":"paused"}
4858f5cf {"at":"2027-01-09T01:13:36.609801Z","event":{"setting":{"revision":2,"layer":1,"nm":2990.000}}}
b90e471b {"at":"2027-01-09T01:13:36.620159Z","event":{"strip":{"closest":[0.000]}}}
