2adc9f7d {"run":"f9663600b8618eff74e717ef8f155046","at":"2027-01-08T21:01:07.155922Z","recipe":{"glass_index":1.52,"materials":{"TiO2":{"index":2.35,"nm_per_second":0.300},"SiO2":{"index":1.46,"nm_per_second":0.800},"MgF2":{"index":1.38,"nm_per_second":1.000}},"layers":[{"material":"TiO2","nm":13.700},{"material":"SiO2","nm":39.100},{"material":"TiO2","nm":49.100},{"material":"SiO2","nm":21.100},{"material":"TiO2","nm":35.500},{"material":"MgF2","nm":104.700}],"tolerance":[{"from_nm":420,"to_nm":680,"step_nm":20,"min_percent":0,"max_percent":0.15}],"readings":{"shortest_seconds":1,"longest_seconds":10}}}
c3da41fd {"at":"2027-01-01T00:00:00Z","event":{"exposure":{"step":1,"revision":0,"layer":1,"material":"TiO2","nm_per_second":0.3,"seconds":10,"limit":13.7}}}
27b8b827 {"at":"2027-01-01T00:00:00Z","event":{"reading":{"step":1,"growth":3.3}}}
c6a3ebe2 {"at":"2027-01-01T00:00:00Z","event":{"exposure":{"step":2,"revision":0,"layer":1,"material":"TiO2","nm_per_second":0.3,"seconds":10,"limit":10.4}}}
9e2019a1 {"at":"2027-01-01T00:00:00Z","event":{"reading":{"step":2,"growth":3.3}}}
9f50d2ce {"at":"2027-01-01T00:00:00Z","event":{"exposure":{"step":3,"revision":0,"layer":1,"material":"TiO2","nm_per_second":0.3,"seconds":10,"limit":7.1}}}
5e226b1b {"at":"2027-01-01T00:00:00Z","event":{"reading":{"step":3,"growth":3.3}}}
540d8d2a {"at":"2027-01-01T00:00:00Z","event":{"exposure":{"step":4,"revision":0,"layer":1,"material":"TiO2","nm_per_second":0.3,"seconds":10,"limit":3.8}}}
e18a9767 {"at":"2027-01-01T00:00:00Z","event":{"reading":{"step":4,"growth":3.3}}}
09784d8e {"at":"2027-01-01T00:00:00Z","event":{"exposure":{"step":5,"revision":0,"layer":1,"material":"TiO2","nm_per_second":0.3,"seconds":10,"limit":0.5}}}
94290cc1 {"at":"2027-01-01T00:00:00Z","event":{"reading":{"step":5,"growth":0.5}}}
26edf8c0 {"at":"2027-01-01T00:00:00Z","event":{"finished":{"layer":1,"thickness":{"low":13.7,"high":13.7}}}}
5dd39b29 {"at":"2027-01-01T00:00:00Z","event":{"exposure":{"step":6,"revision":0,"layer":2,"material":"SiO2","nm_per_second":0.8,"seconds":10,"limit":39.1}}}
90af558c {"at":"2027-01-01T00:00:00Z","event":{"reading":{"step":6,"growth":8.8}}}
2b5e3081 {"at":"2027-01-01T00:00:00Z","event":{"exposure":{"step":7,"revision":0,"layer":2,"material":"SiO2","nm_per_second":0.8,"seconds":10,"limit":30.3}}}
9e4b4165 {"at":"2027-01-01T00:00:00Z","event":{"reading":{"step":7,"growth":8.8}}}
d1bac005 {"at":"2027-01-01T00:00:00Z","event":{"exposure":{"step":8,"revision":0,"layer":2,"material":"SiO2","nm_per_second":0.8,"seconds":10,"limit":21.5}}}
4a5678a5 {"at":"2027-01-01T00:00:00Z","event":{"reading":{"step":8,"growth":8.8}}}
2dcbd1b8 {"at":"2027-01-01T00:00:00Z","event":{"exposure":{"step":9,"revision":0,"layer":2,"material":"SiO2","nm_per_second":0.8,"seconds":10,"limit":12.7}}}
2d1bb85f {"at":"2027-01-01T00:00:00Z","event":{"reading":{"step":9,"growth":8.8}}}
b04b0c9e {"at":"2027-01-01T00:00:00Z","event":{"exposure":{"step":10,"revision":0,"layer":2,"material":"SiO2","nm_per_second":0.8,"seconds":10,"limit":3.9}}}
116d5046 {"at":"2027-01-01T00:00:00Z","event":{"reading":{"step":10,"growth":3.9}}}
85411777 {"at":"2027-01-01T00:00:00Z","event":{"finished":{"layer":2,"thickness":{"low":39.1,"high":39.1}}}}
f4bd794a {"at":"2027-01-01T00:00:00Z","event":{"exposure":{"step":11,"revision":0,"layer":3,"material":"TiO2","nm_per_second":0.3,"seconds":10,"limit":49.1}}}
dff33994 {"at":"2027-01-01T00:00:00Z","event":{"reading":{"step":11,"growth":3.3}}}
2f97a5b7 {"at":"2027-01-01T00:00:00Z","event":{"exposure":{"step":12,"revision":0,"layer":3,"material":"TiO2","nm_per_second":0.3,"seconds":10,"limit":45.8}}}
dabadd46 {"at":"2027-01-01T00:00:00Z","event":{"reading":{"step":12,"growth":3.3}}}
a239c994 {"at":"2027-01-01T00:00:00Z","event":{"exposure":{"step":13,"revision":0,"layer":3,"material":"TiO2","nm_per_second":0.3,"seconds":10,"limit":42.5}}}
4349b908 {"at":"2027-01-01T00:00:00Z","event":{"reading":{"step":13,"growth":3.3}}}
15d48850 {"at":"2027-01-01T00:00:00Z","event":{"exposure":{"step":14,"revision":0,"layer":3,"material":"TiO2","nm_per_second":0.3,"seconds":10,"limit":39.2}}}
fca581f0 {"at":"2027-01-01T00:00:00Z","event":{"reading":{"step":14,"growth":3.3}}}
14eae549 {"at":"2027-01-01T00:00:00Z","event":{"exposure":{"step":15,"revision":0,"layer":3,"material":"TiO2","nm_per_second":0.3,"seconds":10,"limit":35.9}}}
0a5dfb5d {"at":"2027-01-01T00:00:00Z","event":{"reading":{"step":15,"growth":3.3}}}
ee90a272 {"at":"2027-01-01T00:00:00Z","event":{"exposure":{"step":16,"revision":0,"layer":3,"material":"TiO2","nm_per_second":0.3,"seconds":10,"limit":32.6}}}
2ce75512 {"at":"2027-01-01T00:00:00Z","event":{"reading":{"step":16,"growth":3.3}}}
33619ace {"at":"2027-01-01T00:00:00Z","event":{"exposure":{"step":17,"revision":0,"layer":3,"material":"TiO2","nm_per_second":0.3,"seconds":10,"limit":29.3}}}
0c2a6bec {"at":"2027-01-01T00:00:00Z","event":{"reading":{"step":17,"growth":3.3}}}
3466435c {"at":"2027-01-01T00:00:00Z","event":{"exposure":{"step":18,"revision":0,"layer":3,"material":"TiO2","nm_per_second":0.3,"seconds":10,"limit":26.0}}}
85752f84 {"at":"2027-01-01T00:00:00Z","event":{"reading":{"step":18,"growth":3.3}}}
88390929 {"at":"2027-01-01T00:00:00Z","event":{"exposure":{"step":19,"revision":0,"layer":3,"material":"TiO2","nm_per_second":0.3,"seconds":10,"limit":22.7}}}
6eb083ca {"at":"2027-01-01T00:00:00Z","event":{"reading":{"step":19,"growth":3.3}}}
0efbc794 {"at":"2027-01-01T00:00:00Z","event":{"exposure":{"step":20,"revision":0,"layer":3,"material":"TiO2","nm_per_second":0.3,"seconds":10,"limit":19.4}}}
3f2d7210 {"at":"2027-01-01T00:00:00Z","event":{"reading":{"step":20,"growth":0.85}}}
0cc8deef {"at":"2027-01-01T00:00:00Z","event":{"exposure":{"step":21,"revision":0,"layer":3,"material":"TiO2","nm_per_second":0.3,"seconds":3,"limit":18.55}}}
2f3bef19 {"at":"2027-01-08T21:01:07.159848Z","event":{"interrupted":{"layer":3,"thickness":{"low":30.550,"high":31.540}}}}
a5138d18 {"at":"2027-01-08T21:01:07.160117Z","event":{"rescue":{"revision":1,"remaining":[18.055,21.100,35.500,104.700]}}}
d16044d8 {"at":"2027-01-01T00:00:00Z","event":{"exposure":{"step":22,"revision":1,"layer":3,"material":"TiO2","nm_per_second":0.3,"seconds":10,"limit":18.055}}}
d1e3260d {"at":"2027-01-01T00:00:00Z","event":{"reading":{"step":22,"growth":3.3}}}
b5d41fbb {"at":"2027-01-01T00:00:00Z","event":{"exposure":{"step":23,"revision":1,"layer":3,"material":"TiO2","nm_per_second":0.3,"seconds":10,"limit":14.755}}}
a4925eb6 {"at":"2027-01-01T00:00:00Z","event":{"reading":{"step":23,"growth":3.3}}}
d5d10d06 {"at":"2027-01-01T00:00:00Z","event":{"exposure":{"step":24,"revision":1,"layer":3,"material":"TiO2","nm_per_second":0.3,"seconds":10,"limit":11.455}}}
7f30d278 {"at":"2027-01-01T00:00:00Z","event":{"reading":{"step":24,"growth":3.3}}}
967b7e37 {"at":"2027-01-01T00:00:00Z","event":{"exposure":{"step":25,"revision":1,"layer":3,"material":"TiO2","nm_per_second":0.3,"seconds":10,"limit":8.155}}}
fa997cbd {"at":"2027-01-01T00:00:00Z","event":{"reading":{"step":25,"growth":3.3}}}
6bebe217 {"at":"2027-01-01T00:00:00Z","event":{"exposure":{"step":26,"revision":1,"layer":3,"material":"TiO2","nm_per_second":0.3,"seconds":10,"limit":4.855}}}
60df8b7b {"at":"2027-01-01T00:00:00Z","event":{"reading":{"step":26,"growth":3.3}}}
143fe02b {"at":"2027-01-01T00:00:00Z","event":{"exposure":{"step":27,"revision":1,"layer":3,"material":"TiO2","nm_per_second":0.3,"seconds":10,"limit":1.555}}}
d7a890fc {"at":"2027-01-01T00:00:00Z","event":{"reading":{"step":27,"growth":1.555}}}
7551aa66 {"at":"2027-01-01T00:00:00Z","event":{"finished":{"layer":3,"thickness":{"low":48.605,"high":49.595}}}}
53d8209c {"at":"2027-01-01T00:00:00Z","event":{"exposure":{"step":28,"revision":1,"layer":4,"material":"SiO2","nm_per_second":0.8,"seconds":10,"limit":21.1}}}
971d29d8 {"at":"2027-01-01T00:00:00Z","event":{"reading":{"step":28,"growth":8.8}}}
078ab107 {"at":"2027-01-01T00:00:00Z","event":{"exposure":{"step":29,"revision":1,"layer":4,"material":"SiO2","nm_per_second":0.8,"seconds":10,"limit":12.3}}}
0711bb1e {"at":"2027-01-01T00:00:00Z","event":{"reading":{"step":29,"growth":8.8}}}
c5d7cc9d {"at":"2027-01-01T00:00:00Z","event":{"exposure":{"step":30,"revision":1,"layer":4,"material":"SiO2","nm_per_second":0.8,"seconds":10,"limit":3.5}}}
347695e4 {"at":"2027-01-01T00:00:00Z","event":{"reading":{"step":30,"growth":3.5}}}
b9f0596f {"at":"2027-01-01T00:00:00Z","event":{"finished":{"layer":4,"thickness":{"low":21.1,"high":21.1}}}}
aecf31ce {"at":"2027-01-01T00:00:00Z","event":{"exposure":{"step":31,"revision":1,"layer":5,"material":"TiO2","nm_per_second":0.3,"seconds":10,"limit":35.5}}}
933eee28 {"at":"2027-01-01T00:00:00Z","event":{"reading":{"step":31,"growth":3.3}}}
af2ebc06 {"at":"2027-01-01T00:00:00Z","event":{"exposure":{"step":32,"revision":1,"layer":5,"material":"TiO2","nm_per_second":0.3,"seconds":10,"limit":32.2}}}
2153afe0 {"at":"2027-01-01T00:00:00Z","event":{"reading":{"step":32,"growth":3.3}}}
fa779fc6 {"at":"2027-01-01T00:00:00Z","event":{"exposure":{"step":33,"revision":1,"layer":5,"material":"TiO2","nm_per_second":0.3,"seconds":10,"limit":28.9}}}
a13a721e {"at":"2027-01-01T00:00:00Z","event":{"reading":{"step":33,"growth":3.3}}}
77fd7f44 {"at":"2027-01-01T00:00:00Z","event":{"exposure":{"step":34,"revision":1,"layer":5,"material":"TiO2","nm_per_second":0.3,"seconds":10,"limit":25.6}}}
df2f19ba {"at":"2027-01-01T00:00:00Z","event":{"reading":{"step":34,"growth":3.3}}}
0e22e256 {"at":"2027-01-01T00:00:00Z","event":{"exposure":{"step":35,"revision":1,"layer":5,"material":"TiO2","nm_per_second":0.3,"seconds":10,"limit":22.3}}}
95dc1624 {"at":"2027-01-01T00:00:00Z","event":{"reading":{"step":35,"growth":3.3}}}
9fc208d4 {"at":"2027-01-01T00:00:00Z","event":{"exposure":{"step":36,"revision":1,"layer":5,"material":"TiO2","nm_per_second":0.3,"seconds":10,"limit":19.0}}}
8bf57b62 {"at":"2027-01-01T00:00:00Z","event":{"reading":{"step":36,"growth":3.3}}}
67fe217f {"at":"2027-01-01T00:00:00Z","event":{"exposure":{"step":37,"revision":1,"layer":5,"material":"TiO2","nm_per_second":0.3,"seconds":10,"limit":15.7}}}
12c46db1 {"at":"2027-01-01T00:00:00Z","event":{"reading":{"step":37,"growth":0.753}}}
aa2db03b {"at":"2027-01-01T00:00:00Z","event":{"exposure":{"step":38,"revision":1,"layer":5,"material":"TiO2","nm_per_second":0.3,"seconds":1,"limit":14.947}}}
1b80a7ee {"at":"2027-01-08T21:01:07.163759Z","event":{"interrupted":{"layer":5,"thickness":{"low":20.553,"high":20.883}}}}
8ffe16b8 {"at":"2027-01-08T21:01:07.164050Z","event":{"rescue":{"revision":2,"remaining":[14.782,104.700]}}}
7e54a261 {"at":"2027-01-01T00:00:00Z","event":{"exposure":{"step":39,"revision":2,"layer":5,"material":"TiO2","nm_per_second":0.3,"seconds":10,"limit":14.782}}}
08478e73 {"at":"2027-01-01T00:00:00Z","event":{"reading":{"step":39,"growth":3.3}}}
38c1e005 {"at":"2027-01-01T00:00:00Z","event":{"exposure":{"step":40,"revision":2,"layer":5,"material":"TiO2","nm_per_second":0.3,"seconds":10,"limit":11.482}}}
5d6a8fef {"at":"2027-01-01T00:00:00Z","event":{"reading":{"step":40,"growth":3.3}}}
beee1ffe {"at":"2027-01-01T00:00:00Z","event":{"exposure":{"step":41,"revision":2,"layer":5,"material":"TiO2","nm_per_second":0.3,"seconds":10,"limit":8.182}}}
aa0486ef {"at":"2027-01-01T00:00:00Z","event":{"reading":{"step":41,"growth":3.3}}}
9ef1b538 {"at":"2027-01-01T00:00:00Z","event":{"exposure":{"step":42,"revision":2,"layer":5,"material":"TiO2","nm_per_second":0.3,"seconds":10,"limit":4.882}}}
40dfa5c7 {"at":"2027-01-01T00:00:00Z","event":{"reading":{"step":42,"growth":3.3}}}
bfe11511 {"at":"2027-01-01T00:00:00Z","event":{"exposure":{"step":43,"revision":2,"layer":5,"material":"TiO2","nm_per_second":0.3,"seconds":10,"limit":1.582}}}
6ad0b806 {"at":"2027-01-01T00:00:00Z","event":{"reading":{"step":43,"growth":1.582}}}
5b45fb1d {"at":"2027-01-01T00:00:00Z","event":{"finished":{"layer":5,"thickness":{"low":35.335,"high":35.665}}}}
1a201049 {"at":"2027-01-01T00:00:00Z","event":{"exposure":{"step":44,"revision":2,"layer":6,"material":"MgF2","nm_per_second":1.0,"seconds":10,"limit":104.7}}}
76538602 {"at":"2027-01-01T00:00:00Z","event":{"reading":{"step":44,"growth":11.0}}}
95704d96 {"at":"2027-01-01T00:00:00Z","event":{"exposure":{"step":45,"revision":2,"layer":6,"material":"MgF2","nm_per_second":1.0,"seconds":10,"limit":93.7}}}
abe83650 {"at":"2027-01-01T00:00:00Z","event":{"reading":{"step":45,"growth":11.0}}}
6236ecda {"at":"2027-01-01T00:00:00Z","event":{"exposure":{"step":46,"revision":2,"layer":6,"material":"MgF2","nm_per_second":1.0,"seconds":10,"limit":82.7}}}
5a86f470 {"at":"2027-01-01T00:00:00Z","event":{"reading":{"step":46,"growth":11.0}}}
abe41688 {"at":"2027-01-01T00:00:00Z","event":{"exposure":{"step":47,"revision":2,"layer":6,"material":"MgF2","nm_per_second":1.0,"seconds":10,"limit":71.7}}}
ab9bfe2e {"at":"2027-01-01T00:00:00Z","event":{"reading":{"step":47,"growth":9.956}}}
a3471dfd {"at":"2027-01-01T00:00:00Z","event":{"exposure":{"step":48,"revision":2,"layer":6,"material":"MgF2","nm_per_second":1.0,"seconds":2,"limit":61.744}}}
8cc055c2 {"at":"2027-01-08T21:01:07.167874Z","event":{"interrupted":{"layer":6,"thickness":{"low":42.956,"high":45.156}}}}
deb19021 {"at":"2027-01-08T21:01:07.174912Z","event":{"strip":{"closest":[60.166]}}}
