849cdfe3 {"run":"d2f6ce44eb791ca0a07c1a0d4bdfe145","at":"2027-01-08T18:33:53.976867Z","recipe":{"glass_index":1.52,"materials":{"H":{"index":2.35,"nm_per_second":0.300},"L":{"index":1.46,"nm_per_second":0.800}},"layers":[{"material":"H","nm":67.340},{"material":"L","nm":108.390},{"material":"H","nm":67.340},{"material":"L","nm":108.390},{"material":"H","nm":67.340},{"material":"L","nm":108.390},{"material":"H","nm":67.340},{"material":"L","nm":108.390},{"material":"H","nm":67.340},{"material":"L","nm":108.390},{"material":"H","nm":67.340},{"material":"L","nm":108.390},{"material":"H","nm":67.340},{"material":"L","nm":108.390},{"material":"H","nm":67.340}],"tolerance":[{"from_nm":620,"to_nm":650,"step_nm":10,"min_percent":99.5,"max_percent":100}],"readings":{"shortest_seconds":1,"longest_seconds":300}}}
ffb424e0 {"at":"2027-01-01T00:00:00Z","event":{"exposure":{"step":1,"revision":0,"layer":1,"material":"H","nm_per_second":0.3,"seconds":2,"limit":67.34}}}
8698aab9 {"at":"2027-01-08T18:33:53.983732Z","event":{"interrupted":{"layer":1,"thickness":{"low":0.000,"high":0.660}}}}
95b8e8e1 {"at":"2027-01-08T18:33:53.984248Z","event":{"rescue":{"revision":1,"remaining":[67.010,108.390,67.340,108.390,67.340,108.390,67.340,108.390,67.340,108.390,67.340,108.390,67.340,108.390,67.340]}}}
6a8f4a49 {"at":"2027-01-01T00:00:00Z","event":{"exposure":{"step":2,"revision":1,"layer":1,"material":"H","nm_per_second":0.3,"seconds":300,"limit":67.01}}}
041db3e5 {"at":"2027-01-01T00:00:00Z","event":{"reading":{"step":2,"growth":67.01}}}
a383bad8 {"at":"2027-01-01T00:00:00Z","event":{"finished":{"layer":1,"thickness":{"low":67.01,"high":67.67}}}}
23abce00 {"at":"2027-01-01T00:00:00Z","event":{"exposure":{"step":3,"revision":1,"layer":2,"material":"L","nm_per_second":0.8,"seconds":2,"limit":108.39}}}
ead229b3 {"at":"2027-01-08T18:33:53.990058Z","event":{"interrupted":{"layer":2,"thickness":{"low":0.000,"high":1.760}}}}
14435f7c {"at":"2027-01-08T18:33:53.990736Z","event":{"rescue":{"revision":2,"remaining":[107.510,67.340,108.390,67.340,108.390,67.340,108.390,67.340,108.390,67.340,108.390,67.340,108.390,67.340]}}}
227cc3ea {"at":"2027-01-01T00:00:00Z","event":{"exposure":{"step":4,"revision":2,"layer":2,"material":"L","nm_per_second":0.8,"seconds":300,"limit":107.51}}}
a7cb79be {"at":"2027-01-01T00:00:00Z","event":{"reading":{"step":4,"growth":107.51}}}
24d4fd25 {"at":"2027-01-01T00:00:00Z","event":{"finished":{"layer":2,"thickness":{"low":107.51,"high":109.27}}}}
d498ddfe {"at":"2027-01-01T00:00:00Z","event":{"exposure":{"step":5,"revision":2,"layer":3,"material":"H","nm_per_second":0.3,"seconds":2,"limit":67.34}}}
897fcb31 {"at":"2027-01-08T18:33:53.996279Z","event":{"interrupted":{"layer":3,"thickness":{"low":0.000,"high":0.660}}}}
93e4dab9 {"at":"2027-01-08T18:33:53.997078Z","event":{"rescue":{"revision":3,"remaining":[67.010,108.390,67.340,108.390,67.340,108.390,67.340,108.390,67.340,108.390,67.340,108.390,67.340]}}}
286ad8e7 {"at":"2027-01-01T00:00:00Z","event":{"exposure":{"step":6,"revision":3,"layer":3,"material":"H","nm_per_second":0.3,"seconds":300,"limit":67.01}}}
90885623 {"at":"2027-01-01T00:00:00Z","event":{"reading":{"step":6,"growth":67.01}}}
cb9cac06 {"at":"2027-01-01T00:00:00Z","event":{"finished":{"layer":3,"thickness":{"low":67.01,"high":67.67}}}}
0bc630d0 {"at":"2027-01-01T00:00:00Z","event":{"exposure":{"step":7,"revision":3,"layer":4,"material":"L","nm_per_second":0.8,"seconds":2,"limit":108.39}}}
c2b655a8 {"at":"2027-01-08T18:33:54.004426Z","event":{"interrupted":{"layer":4,"thickness":{"low":0.000,"high":1.760}}}}
ba362c48 {"at":"2027-01-08T18:33:54.005197Z","event":{"rescue":{"revision":4,"remaining":[107.510,67.340,108.390,67.340,108.390,67.340,108.390,67.340,108.390,67.340,108.390,67.340]}}}
b30f69e6 {"at":"2027-01-01T00:00:00Z","event":{"exposure":{"step":8,"revision":4,"layer":4,"material":"L","nm_per_second":0.8,"seconds":300,"limit":107.51}}}
88b90245 {"at":"2027-01-01T00:00:00Z","event":{"reading":{"step":8,"growth":107.51}}}
8ba3aa6f {"at":"2027-01-01T00:00:00Z","event":{"finished":{"layer":4,"thickness":{"low":107.51,"high":109.27}}}}
40ed035e {"at":"2027-01-01T00:00:00Z","event":{"exposure":{"step":9,"revision":4,"layer":5,"material":"H","nm_per_second":0.3,"seconds":2,"limit":67.34}}}
c2944601 {"at":"2027-01-08T18:33:54.011967Z","event":{"interrupted":{"layer":5,"thickness":{"low":0.000,"high":0.660}}}}
8e09e273 {"at":"2027-01-08T18:33:54.013011Z","event":{"rescue":{"revision":5,"remaining":[67.010,108.390,67.340,108.390,67.340,108.390,67.340,108.390,67.340,108.390,67.340]}}}
68440354 {"at":"2027-01-01T00:00:00Z","event":{"exposure":{"step":10,"revision":5,"layer":5,"material":"H","nm_per_second":0.3,"seconds":300,"limit":67.01}}}
275a2ba5 {"at":"2027-01-01T00:00:00Z","event":{"reading":{"step":10,"growth":67.01}}}
7506e053 {"at":"2027-01-01T00:00:00Z","event":{"finished":{"layer":5,"thickness":{"low":67.01,"high":67.67}}}}
d6cfbf32 {"at":"2027-01-01T00:00:00Z","event":{"exposure":{"step":11,"revision":5,"layer":6,"material":"L","nm_per_second":0.8,"seconds":2,"limit":108.39}}}
34bc8dd0 {"at":"2027-01-08T18:33:54.021689Z","event":{"interrupted":{"layer":6,"thickness":{"low":0.000,"high":1.760}}}}
7856beb8 {"at":"2027-01-08T18:33:54.022907Z","event":{"rescue":{"revision":6,"remaining":[107.510,67.340,108.390,67.340,108.390,67.340,108.390,67.340,108.390,67.340]}}}
1346b27a {"at":"2027-01-01T00:00:00Z","event":{"exposure":{"step":12,"revision":6,"layer":6,"material":"L","nm_per_second":0.8,"seconds":300,"limit":107.51}}}
a9332944 {"at":"2027-01-01T00:00:00Z","event":{"reading":{"step":12,"growth":107.51}}}
a1a33c2b {"at":"2027-01-01T00:00:00Z","event":{"finished":{"layer":6,"thickness":{"low":107.51,"high":109.27}}}}
8dc2b27a {"at":"2027-01-01T00:00:00Z","event":{"exposure":{"step":13,"revision":6,"layer":7,"material":"H","nm_per_second":0.3,"seconds":2,"limit":67.34}}}
95d37232 {"at":"2027-01-08T18:33:54.031516Z","event":{"interrupted":{"layer":7,"thickness":{"low":0.000,"high":0.660}}}}
d10d7ed0 {"at":"2027-01-08T18:33:54.032987Z","event":{"rescue":{"revision":7,"remaining":[67.010,108.390,67.340,108.390,67.340,108.390,67.340,108.390,67.340]}}}
e9d86b74 {"at":"2027-01-01T00:00:00Z","event":{"exposure":{"step":14,"revision":7,"layer":7,"material":"H","nm_per_second":0.3,"seconds":300,"limit":67.01}}}
4af34b81 {"at":"2027-01-01T00:00:00Z","event":{"reading":{"step":14,"growth":67.01}}}
968b3b6d {"at":"2027-01-01T00:00:00Z","event":{"finished":{"layer":7,"thickness":{"low":67.01,"high":67.67}}}}
282ecb1c {"at":"2027-01-01T00:00:00Z","event":{"exposure":{"step":15,"revision":7,"layer":8,"material":"L","nm_per_second":0.8,"seconds":2,"limit":108.39}}}
2e2e4dfd {"at":"2027-01-08T18:33:54.041598Z","event":{"interrupted":{"layer":8,"thickness":{"low":0.000,"high":1.760}}}}
0e4fb24a {"at":"2027-01-08T18:33:54.043216Z","event":{"rescue":{"revision":8,"remaining":[107.510,67.340,108.390,67.340,108.390,67.340,108.390,67.340]}}}
a2262c50 {"at":"2027-01-01T00:00:00Z","event":{"exposure":{"step":16,"revision":8,"layer":8,"material":"L","nm_per_second":0.8,"seconds":300,"limit":107.51}}}
77dfc0cb {"at":"2027-01-01T00:00:00Z","event":{"reading":{"step":16,"growth":107.51}}}
1e7975d5 {"at":"2027-01-01T00:00:00Z","event":{"finished":{"layer":8,"thickness":{"low":107.51,"high":109.27}}}}
7b2f482b {"at":"2027-01-01T00:00:00Z","event":{"exposure":{"step":17,"revision":8,"layer":9,"material":"H","nm_per_second":0.3,"seconds":2,"limit":67.34}}}
920558f0 {"at":"2027-01-08T18:33:54.052242Z","event":{"interrupted":{"layer":9,"thickness":{"low":0.000,"high":0.660}}}}
73205abb {"at":"2027-01-08T18:33:54.054015Z","event":{"rescue":{"revision":9,"remaining":[67.010,108.390,67.340,108.390,67.340,108.390,67.340]}}}
063307cd {"at":"2027-01-01T00:00:00Z","event":{"exposure":{"step":18,"revision":9,"layer":9,"material":"H","nm_per_second":0.3,"seconds":300,"limit":67.01}}}
6edbb0a1 {"at":"2027-01-01T00:00:00Z","event":{"reading":{"step":18,"growth":67.01}}}
2fbf2ae2 {"at":"2027-01-01T00:00:00Z","event":{"finished":{"layer":9,"thickness":{"low":67.01,"high":67.67}}}}
5e948274 {"at":"2027-01-01T00:00:00Z","event":{"exposure":{"step":19,"revision":9,"layer":10,"material":"L","nm_per_second":0.8,"seconds":2,"limit":108.39}}}
daa6c51e {"at":"2027-01-08T18:33:54.064167Z","event":{"interrupted":{"layer":10,"thickness":{"low":0.000,"high":1.760}}}}
450415ee {"at":"2027-01-08T18:33:54.066376Z","event":{"rescue":{"revision":10,"remaining":[107.510,67.340,108.390,67.340,108.390,67.340]}}}
b6e11fa1 {"at":"2027-01-01T00:00:00Z","event":{"exposure":{"step":20,"revision":10,"layer":10,"material":"L","nm_per_second":0.8,"seconds":300,"limit":107.51}}}
59757a3c {"at":"2027-01-01T00:00:00Z","event":{"reading":{"step":20,"growth":107.51}}}
9499beb4 {"at":"2027-01-01T00:00:00Z","event":{"finished":{"layer":10,"thickness":{"low":107.51,"high":109.27}}}}
7b1cbcad {"at":"2027-01-01T00:00:00Z","event":{"exposure":{"step":21,"revision":10,"layer":11,"material":"H","nm_per_second":0.3,"seconds":2,"limit":67.34}}}
a6656ac7 {"at":"2027-01-08T18:33:54.075993Z","event":{"interrupted":{"layer":11,"thickness":{"low":0.000,"high":0.660}}}}
b3a1f5d6 {"at":"2027-01-08T18:33:54.078270Z","event":{"rescue":{"revision":11,"remaining":[67.010,108.390,67.340,108.390,67.340]}}}
68b25027 {"at":"2027-01-01T00:00:00Z","event":{"exposure":{"step":22,"revision":11,"layer":11,"material":"H","nm_per_second":0.3,"seconds":300,"limit":67.01}}}
275c440a {"at":"2027-01-01T00:00:00Z","event":{"reading":{"step":22,"growth":67.01}}}
4e94a946 {"at":"2027-01-01T00:00:00Z","event":{"finished":{"layer":11,"thickness":{"low":67.01,"high":67.67}}}}
51917ca8 {"at":"2027-01-01T00:00:00Z","event":{"exposure":{"step":23,"revision":11,"layer":12,"material":"L","nm_per_second":0.8,"seconds":2,"limit":108.39}}}
2cad1a62 {"at":"2027-01-08T18:33:54.088629Z","event":{"interrupted":{"layer":12,"thickness":{"low":0.000,"high":1.760}}}}
63c76402 {"at":"2027-01-08T18:33:54.091555Z","event":{"rescue":{"revision":12,"remaining":[107.510,67.340,108.390,67.340]}}}
7687b6a5 {"at":"2027-01-01T00:00:00Z","event":{"exposure":{"step":24,"revision":12,"layer":12,"material":"L","nm_per_second":0.8,"seconds":300,"limit":107.51}}}
5aa83601 {"at":"2027-01-01T00:00:00Z","event":{"reading":{"step":24,"growth":107.51}}}
d8fe73af {"at":"2027-01-01T00:00:00Z","event":{"finished":{"layer":12,"thickness":{"low":107.51,"high":109.27}}}}
8df983e1 {"at":"2027-01-01T00:00:00Z","event":{"exposure":{"step":25,"revision":12,"layer":13,"material":"H","nm_per_second":0.3,"seconds":2,"limit":67.34}}}
add3f4ce {"at":"2027-01-08T18:33:54.103396Z","event":{"interrupted":{"layer":13,"thickness":{"low":0.000,"high":0.660}}}}
393c5ac2 {"at":"2027-01-08T18:33:54.107099Z","event":{"rescue":{"revision":13,"remaining":[67.010,108.390,67.340]}}}
e4e8956f {"at":"2027-01-01T00:00:00Z","event":{"exposure":{"step":26,"revision":13,"layer":13,"material":"H","nm_per_second":0.3,"seconds":300,"limit":67.01}}}
ca0f1057 {"at":"2027-01-01T00:00:00Z","event":{"reading":{"step":26,"growth":67.01}}}
a24a6b84 {"at":"2027-01-01T00:00:00Z","event":{"finished":{"layer":13,"thickness":{"low":67.01,"high":67.67}}}}
fdbf75d8 {"at":"2027-01-01T00:00:00Z","event":{"exposure":{"step":27,"revision":13,"layer":14,"material":"L","nm_per_second":0.8,"seconds":2,"limit":108.39}}}
95dee1e9 {"at":"2027-01-08T18:33:54.119142Z","event":{"interrupted":{"layer":14,"thickness":{"low":0.000,"high":1.760}}}}
fdfb6bf3 {"at":"2027-01-08T18:33:54.122610Z","event":{"rescue":{"revision":14,"remaining":[107.510,67.340]}}}
a65c383d {"at":"2027-01-01T00:00:00Z","event":{"exposure":{"step":28,"revision":14,"layer":14,"material":"L","nm_per_second":0.8,"seconds":300,"limit":107.51}}}
4f4b5a32 {"at":"2027-01-01T00:00:00Z","event":{"reading":{"step":28,"growth":107.51}}}
1af4da57 {"at":"2027-01-01T00:00:00Z","event":{"finished":{"layer":14,"thickness":{"low":107.51,"high":109.27}}}}
e03f7675 {"at":"2027-01-01T00:00:00Z","event":{"exposure":{"step":29,"revision":14,"layer":15,"material":"H","nm_per_second":0.3,"seconds":2,"limit":67.34}}}
c90a1ea6 {"at":"2027-01-08T18:33:54.134796Z","event":{"interrupted":{"layer":15,"thickness":{"low":0.000,"high":0.660}}}}
661691b2 {"at":"2027-01-08T18:33:54.138159Z","event":{"rescue":{"revision":15,"remaining":[67.010]}}}
b71ba2cb {"at":"2027-01-01T00:00:00Z","event":{"exposure":{"step":30,"revision":15,"layer":15,"material":"H","nm_per_second":0.3,"seconds":300,"limit":67.01}}}
4c4738c4 {"at":"2027-01-01T00:00:00Z","event":{"reading":{"step":30,"growth":67.01}}}
433a1801 {"at":"2027-01-01T00:00:00Z","event":{"finished":{"layer":15,"thickness":{"low":67.01,"high":67.67}}}}
