c225d3f4 {"run":"4cbdc050ec5a09bb0d48e28da84f1b40","at":"2027-01-08T21:48:13.306085Z","recipe":{"glass_index":1.52,"materials":{"TiO2":{"index":2.35,"nm_per_second":0.300},"SiO2":{"index":1.46,"nm_per_second":0.810},"MgF2":{"index":1.38,"nm_per_second":1.000}},"layers":[{"material":"TiO2","nm":13.700},{"material":"SiO2","nm":39.100},{"material":"TiO2","nm":49.100},{"material":"SiO2","nm":21.100},{"material":"TiO2","nm":35.500},{"material":"MgF2","nm":104.700}],"tolerance":[{"from_nm":420,"to_nm":680,"step_nm":20,"min_percent":0,"max_percent":0.15}],"readings":{"shortest_seconds":1,"longest_seconds":10}}}
2c9f3cc7 {"at":"2027-01-01T00:00:00Z","event":{"exposure":{"step":1,"revision":0,"layer":1,"material":"TiO2","nm_per_second":0.3,"seconds":10,"limit":13.7}}}
38a41b41 {"at":"2027-01-01T00:00:00Z","event":{"reading":{"step":1,"growth":3.3}}}
9b486034 {"at":"2027-01-01T00:00:00Z","event":{"exposure":{"step":2,"revision":0,"layer":1,"material":"TiO2","nm_per_second":0.3,"seconds":10,"limit":10.4}}}
eeec14ec {"at":"2027-01-01T00:00:00Z","event":{"reading":{"step":2,"growth":3.3}}}
2ebdb751 {"at":"2027-01-01T00:00:00Z","event":{"exposure":{"step":3,"revision":0,"layer":1,"material":"TiO2","nm_per_second":0.3,"seconds":10,"limit":7.1}}}
28f5e3b0 {"at":"2027-01-01T00:00:00Z","event":{"reading":{"step":3,"growth":3.3}}}
5e20dd32 {"at":"2027-01-01T00:00:00Z","event":{"exposure":{"step":4,"revision":0,"layer":1,"material":"TiO2","nm_per_second":0.3,"seconds":10,"limit":3.8}}}
6dac421e {"at":"2027-01-01T00:00:00Z","event":{"reading":{"step":4,"growth":3.3}}}
b0d3f194 {"at":"2027-01-01T00:00:00Z","event":{"exposure":{"step":5,"revision":0,"layer":1,"material":"TiO2","nm_per_second":0.3,"seconds":10,"limit":0.5}}}
9002c56c {"at":"2027-01-01T00:00:00Z","event":{"reading":{"step":5,"growth":0.5}}}
ddcd4518 {"at":"2027-01-01T00:00:00Z","event":{"finished":{"layer":1,"thickness":{"low":13.7,"high":13.7}}}}
c70ce507 {"at":"2027-01-01T00:00:00Z","event":{"exposure":{"step":6,"revision":0,"layer":2,"material":"SiO2","nm_per_second":0.81,"seconds":10,"limit":39.1}}}
4a2d2298 {"at":"2027-01-01T00:00:00Z","event":{"reading":{"step":6,"growth":8.91}}}
c9cd36d0 {"at":"2027-01-01T00:00:00Z","event":{"exposure":{"step":7,"revision":0,"layer":2,"material":"SiO2","nm_per_second":0.81,"seconds":10,"limit":30.19}}}
8ec8451b {"at":"2027-01-01T00:00:00Z","event":{"reading":{"step":7,"growth":8.91}}}
5f38bb72 {"at":"2027-01-01T00:00:00Z","event":{"exposure":{"step":8,"revision":0,"layer":2,"material":"SiO2","nm_per_second":0.81,"seconds":10,"limit":21.28}}}
1f507b00 {"at":"2027-01-01T00:00:00Z","event":{"reading":{"step":8,"growth":1.73}}}
ac097b5a {"at":"2027-01-01T00:00:00Z","event":{"exposure":{"step":9,"revision":0,"layer":2,"material":"SiO2","nm_per_second":0.81,"seconds":1,"limit":19.55}}}
