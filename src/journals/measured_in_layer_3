4bebcfd6 {"run":"d123e50ae72eda0e1a968514acdbb218","at":"2027-01-08T21:48:13.354146Z","recipe":{"glass_index":1.52,"materials":{"TiO2":{"index":2.35,"nm_per_second":0.300},"SiO2":{"index":1.46,"nm_per_second":0.800},"MgF2":{"index":1.38,"nm_per_second":1.000}},"layers":[{"material":"TiO2","nm":13.700},{"material":"SiO2","nm":39.100},{"material":"TiO2","nm":49.100},{"material":"SiO2","nm":21.100},{"material":"TiO2","nm":35.500},{"material":"MgF2","nm":104.700}],"tolerance":[{"from_nm":420,"to_nm":680,"step_nm":20,"min_percent":0,"max_percent":0.15}],"readings":{"shortest_seconds":1,"longest_seconds":10}}}
6826e98d {"at":"2027-01-01T00:00:00Z","event":{"exposure":{"step":1,"revision":0,"layer":1,"material":"TiO2","nm_per_second":0.3,"seconds":10,"limit":13.7}}}
519ebd70 {"at":"2027-01-01T00:00:00Z","event":{"reading":{"step":1,"growth":3.3}}}
9c36a428 {"at":"2027-01-01T00:00:00Z","event":{"exposure":{"step":2,"revision":0,"layer":1,"material":"TiO2","nm_per_second":0.3,"seconds":10,"limit":10.4}}}
0f13cfaa {"at":"2027-01-01T00:00:00Z","event":{"reading":{"step":2,"growth":3.3}}}
267d5523 {"at":"2027-01-01T00:00:00Z","event":{"exposure":{"step":3,"revision":0,"layer":1,"material":"TiO2","nm_per_second":0.3,"seconds":10,"limit":7.1}}}
05a64819 {"at":"2027-01-01T00:00:00Z","event":{"reading":{"step":3,"growth":3.3}}}
7a926e7a {"at":"2027-01-01T00:00:00Z","event":{"exposure":{"step":4,"revision":0,"layer":1,"material":"TiO2","nm_per_second":0.3,"seconds":10,"limit":3.8}}}
1ad5ffb8 {"at":"2027-01-01T00:00:00Z","event":{"reading":{"step":4,"growth":3.3}}}
4d2b0640 {"at":"2027-01-01T00:00:00Z","event":{"exposure":{"step":5,"revision":0,"layer":1,"material":"TiO2","nm_per_second":0.3,"seconds":10,"limit":0.5}}}
58413ec5 {"at":"2027-01-01T00:00:00Z","event":{"reading":{"step":5,"growth":0.5}}}
93eee14c {"at":"2027-01-01T00:00:00Z","event":{"finished":{"layer":1,"thickness":{"low":13.7,"high":13.7}}}}
46b83c7b {"at":"2027-01-01T00:00:00Z","event":{"exposure":{"step":6,"revision":0,"layer":2,"material":"SiO2","nm_per_second":0.8,"seconds":10,"limit":39.1}}}
a0e6c5e0 {"at":"2027-01-01T00:00:00Z","event":{"reading":{"step":6,"growth":8.8}}}
73599043 {"at":"2027-01-01T00:00:00Z","event":{"exposure":{"step":7,"revision":0,"layer":2,"material":"SiO2","nm_per_second":0.8,"seconds":10,"limit":30.3}}}
bd03e1cf {"at":"2027-01-01T00:00:00Z","event":{"reading":{"step":7,"growth":8.8}}}
a3ebe427 {"at":"2027-01-01T00:00:00Z","event":{"exposure":{"step":8,"revision":0,"layer":2,"material":"SiO2","nm_per_second":0.8,"seconds":10,"limit":21.5}}}
94cc052f {"at":"2027-01-01T00:00:00Z","event":{"reading":{"step":8,"growth":8.8}}}
452edbd0 {"at":"2027-01-01T00:00:00Z","event":{"exposure":{"step":9,"revision":0,"layer":2,"material":"SiO2","nm_per_second":0.8,"seconds":10,"limit":12.7}}}
d1ea7fd3 {"at":"2027-01-01T00:00:00Z","event":{"reading":{"step":9,"growth":8.8}}}
72da50d8 {"at":"2027-01-01T00:00:00Z","event":{"exposure":{"step":10,"revision":0,"layer":2,"material":"SiO2","nm_per_second":0.8,"seconds":10,"limit":3.9}}}
616c95b4 {"at":"2027-01-01T00:00:00Z","event":{"reading":{"step":10,"growth":3.9}}}
79146db7 {"at":"2027-01-01T00:00:00Z","event":{"finished":{"layer":2,"thickness":{"low":39.1,"high":39.1}}}}
53864eba {"at":"2027-01-01T00:00:00Z","event":{"exposure":{"step":11,"revision":0,"layer":3,"material":"TiO2","nm_per_second":0.3,"seconds":10,"limit":49.1}}}
922f58a6 {"at":"2027-01-01T00:00:00Z","event":{"reading":{"step":11,"growth":3.3}}}
13b3889e {"at":"2027-01-01T00:00:00Z","event":{"exposure":{"step":12,"revision":0,"layer":3,"material":"TiO2","nm_per_second":0.3,"seconds":10,"limit":45.8}}}
faaad580 {"at":"2027-01-01T00:00:00Z","event":{"reading":{"step":12,"growth":3.3}}}
c7b98283 {"at":"2027-01-01T00:00:00Z","event":{"exposure":{"step":13,"revision":0,"layer":3,"material":"TiO2","nm_per_second":0.3,"seconds":10,"limit":42.5}}}
b3c24a72 {"at":"2027-01-01T00:00:00Z","event":{"reading":{"step":13,"growth":3.3}}}
cef8a58e {"at":"2027-01-01T00:00:00Z","event":{"exposure":{"step":14,"revision":0,"layer":3,"material":"TiO2","nm_per_second":0.3,"seconds":10,"limit":39.2}}}
bd97e806 {"at":"2027-01-01T00:00:00Z","event":{"reading":{"step":14,"growth":3.3}}}
c07ca67c {"at":"2027-01-01T00:00:00Z","event":{"exposure":{"step":15,"revision":0,"layer":3,"material":"TiO2","nm_per_second":0.3,"seconds":10,"limit":35.9}}}
fd377b4b {"at":"2027-01-01T00:00:00Z","event":{"reading":{"step":15,"growth":3.3}}}
1b702672 {"at":"2027-01-01T00:00:00Z","event":{"exposure":{"step":16,"revision":0,"layer":3,"material":"TiO2","nm_per_second":0.3,"seconds":10,"limit":32.6}}}
177c9b8e {"at":"2027-01-01T00:00:00Z","event":{"reading":{"step":16,"growth":3.3}}}
6766bb9c {"at":"2027-01-01T00:00:00Z","event":{"exposure":{"step":17,"revision":0,"layer":3,"material":"TiO2","nm_per_second":0.3,"seconds":10,"limit":29.3}}}
d773b6c9 {"at":"2027-01-01T00:00:00Z","event":{"reading":{"step":17,"growth":3.3}}}
1753d00f {"at":"2027-01-01T00:00:00Z","event":{"exposure":{"step":18,"revision":0,"layer":3,"material":"TiO2","nm_per_second":0.3,"seconds":10,"limit":26.0}}}
428e205e {"at":"2027-01-01T00:00:00Z","event":{"reading":{"step":18,"growth":1.45}}}
0bdee873 {"at":"2027-01-01T00:00:00Z","event":{"exposure":{"step":19,"revision":0,"layer":3,"material":"TiO2","nm_per_second":0.3,"seconds":3,"limit":24.55}}}
54b52325 {"at":"2027-01-08T21:48:13.360471Z","event":{"interrupted":{"layer":3,"thickness":{"low":24.550,"high":25.540}}}}
30cb1566 {"at":"2027-01-08T21:48:13.361141Z","event":{"rescue":{"revision":1,"remaining":[24.055,21.100,35.500,104.700]}}}
b450e8a9 {"at":"2027-01-08T21:48:13.365055Z","event":{"measurement":{"number":1,"layer":3,"thickness":{"low":25.300,"high":25.800}}}}
