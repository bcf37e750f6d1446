8023b3ab {"run":"6520313f4128063d9768404914948652","at":"2027-01-08T21:01:27.485365Z","recipe":{"glass_index":1.52,"materials":{"TiO2":{"index":2.35,"nm_per_second":0.300},"SiO2":{"index":1.46,"nm_per_second":0.800},"MgF2":{"index":1.38,"nm_per_second":1.000}},"layers":[{"material":"TiO2","nm":13.700},{"material":"SiO2","nm":39.100},{"material":"TiO2","nm":49.100},{"material":"SiO2","nm":21.100},{"material":"TiO2","nm":35.500},{"material":"MgF2","nm":104.700}],"tolerance":[{"from_nm":420,"to_nm":680,"step_nm":20,"min_percent":0,"max_percent":0.15}],"readings":{"shortest_seconds":1,"longest_seconds":10}}}
a2658fe4 {"at":"2027-01-01T00:00:00Z","event":{"exposure":{"step":1,"revision":0,"layer":1,"material":"TiO2","nm_per_second":0.3,"seconds":10,"limit":13.7}}}
d486e9bb {"at":"2027-01-01T00:00:00Z","event":{"reading":{"step":1,"growth":3.3}}}
113ffac5 {"at":"2027-01-01T00:00:00Z","event":{"exposure":{"step":2,"revision":0,"layer":1,"material":"TiO2","nm_per_second":0.3,"seconds":10,"limit":10.4}}}
d1066690 {"at":"2027-01-01T00:00:00Z","event":{"reading":{"step":2,"growth":3.3}}}
2c59a5ee {"at":"2027-01-01T00:00:00Z","event":{"exposure":{"step":3,"revision":0,"layer":1,"material":"TiO2","nm_per_second":0.3,"seconds":10,"limit":7.1}}}
7177b16c {"at":"2027-01-01T00:00:00Z","event":{"reading":{"step":3,"growth":3.3}}}
b26a5ffd {"at":"2027-01-01T00:00:00Z","event":{"exposure":{"step":4,"revision":0,"layer":1,"material":"TiO2","nm_per_second":0.3,"seconds":10,"limit":3.8}}}
b2c62524 {"at":"2027-01-01T00:00:00Z","event":{"reading":{"step":4,"growth":3.3}}}
2ae5b3a7 {"at":"2027-01-01T00:00:00Z","event":{"exposure":{"step":5,"revision":0,"layer":1,"material":"TiO2","nm_per_second":0.3,"seconds":10,"limit":0.5}}}
b0d9e622 {"at":"2027-01-01T00:00:00Z","event":{"reading":{"step":5,"growth":0.5}}}
cd402c38 {"at":"2027-01-01T00:00:00Z","event":{"finished":{"layer":1,"thickness":{"low":13.7,"high":13.7}}}}
81f941c3 {"at":"2027-01-01T00:00:00Z","event":{"exposure":{"step":6,"revision":0,"layer":2,"material":"SiO2","nm_per_second":0.8,"seconds":10,"limit":39.1}}}
053ddae3 {"at":"2027-01-01T00:00:00Z","event":{"reading":{"step":6,"growth":8.8}}}
eaa28684 {"at":"2027-01-01T00:00:00Z","event":{"exposure":{"step":7,"revision":0,"layer":2,"material":"SiO2","nm_per_second":0.8,"seconds":10,"limit":30.3}}}
7650f7e9 {"at":"2027-01-01T00:00:00Z","event":{"reading":{"step":7,"growth":8.8}}}
7c7bae79 {"at":"2027-01-01T00:00:00Z","event":{"exposure":{"step":8,"revision":0,"layer":2,"material":"SiO2","nm_per_second":0.8,"seconds":10,"limit":21.5}}}
6d249914 {"at":"2027-01-01T00:00:00Z","event":{"reading":{"step":8,"growth":8.8}}}
b561d0eb {"at":"2027-01-01T00:00:00Z","event":{"exposure":{"step":9,"revision":0,"layer":2,"material":"SiO2","nm_per_second":0.8,"seconds":10,"limit":12.7}}}
4ac8900a {"at":"2027-01-01T00:00:00Z","event":{"reading":{"step":9,"growth":8.8}}}
ff7eab9e {"at":"2027-01-01T00:00:00Z","event":{"exposure":{"step":10,"revision":0,"layer":2,"material":"SiO2","nm_per_second":0.8,"seconds":10,"limit":3.9}}}
b04dc610 {"at":"2027-01-01T00:00:00Z","event":{"reading":{"step":10,"growth":3.9}}}
d5a8a10c {"at":"2027-01-01T00:00:00Z","event":{"finished":{"layer":2,"thickness":{"low":39.1,"high":39.1}}}}
f72d5ee3 {"at":"2027-01-01T00:00:00Z","event":{"exposure":{"step":11,"revision":0,"layer":3,"material":"TiO2","nm_per_second":0.3,"seconds":10,"limit":49.1}}}
57c684bf {"at":"2027-01-01T00:00:00Z","event":{"reading":{"step":11,"growth":3.3}}}
e60b9a5c {"at":"2027-01-01T00:00:00Z","event":{"exposure":{"step":12,"revision":0,"layer":3,"material":"TiO2","nm_per_second":0.3,"seconds":10,"limit":45.8}}}
5a36f1f3 {"at":"2027-01-01T00:00:00Z","event":{"reading":{"step":12,"growth":3.3}}}
2513505a {"at":"2027-01-01T00:00:00Z","event":{"exposure":{"step":13,"revision":0,"layer":3,"material":"TiO2","nm_per_second":0.3,"seconds":10,"limit":42.5}}}
b69a628e {"at":"2027-01-01T00:00:00Z","event":{"reading":{"step":13,"growth":3.3}}}
03271ef1 {"at":"2027-01-01T00:00:00Z","event":{"exposure":{"step":14,"revision":0,"layer":3,"material":"TiO2","nm_per_second":0.3,"seconds":10,"limit":39.2}}}
6b7f1460 {"at":"2027-01-01T00:00:00Z","event":{"reading":{"step":14,"growth":3.3}}}
faafcfd3 {"at":"2027-01-01T00:00:00Z","event":{"exposure":{"step":15,"revision":0,"layer":3,"material":"TiO2","nm_per_second":0.3,"seconds":10,"limit":35.9}}}
8c75cd01 {"at":"2027-01-01T00:00:00Z","event":{"reading":{"step":15,"growth":1.53}}}
e3caf49a {"at":"2027-01-01T00:00:00Z","event":{"exposure":{"step":16,"revision":0,"layer":3,"material":"TiO2","nm_per_second":0.3,"seconds":3,"limit":34.37}}}
92dbd982 {"at":"2027-01-08T21:01:27.488982Z","event":{"interrupted":{"layer":3,"thickness":{"low":14.730,"high":15.720}}}}
f0dbf8fe {"at":"2027-01-08T21:01:27.489377Z","event":{"rescue":{"revision":1,"remaining":[33.875,21.100,35.500,104.700]}}}
14577c9b {"at":"2027-01-01T00:00:00Z","event":{"exposure":{"step":17,"revision":1,"layer":3,"material":"TiO2","nm_per_second":0.3,"seconds":10,"limit":33.875}}}
723a4f25 {"at":"2027-01-01T00:00:00Z","event":{"reading":{"step":17,"growth":3.3}}}
b6b6d2f5 {"at":"2027-01-01T00:00:00Z","event":{"exposure":{"step":18,"revision":1,"layer":3,"material":"TiO2","nm_per_second":0.3,"seconds":10,"limit":30.575}}}
5b0c65de {"at":"2027-01-01T00:00:00Z","event":{"reading":{"step":18,"growth":3.3}}}
4828f42b {"at":"2027-01-01T00:00:00Z","event":{"exposure":{"step":19,"revision":1,"layer":3,"material":"TiO2","nm_per_second":0.3,"seconds":10,"limit":27.275}}}
e7148bac {"at":"2027-01-01T00:00:00Z","event":{"reading":{"step":19,"growth":1.868}}}
9e899d0d {"at":"2027-01-01T00:00:00Z","event":{"exposure":{"step":20,"revision":1,"layer":3,"material":"TiO2","nm_per_second":0.3,"seconds":3,"limit":25.407}}}
