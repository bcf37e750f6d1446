c58ae5fe {"run":"883343f2601ee436ab1d3f208921b076","at":"2027-01-08T18:33:53.922310Z","recipe":{"glass_index":1.58,"materials":{"A":{"index":2.103,"nm_per_second":1.326},"B":{"index":1.999,"nm_per_second":1.078},"C":{"index":2.285,"nm_per_second":0.417}},"layers":[{"material":"A","nm":91.026},{"material":"B","nm":97.259},{"material":"B","nm":126.706},{"material":"C","nm":126.435},{"material":"B","nm":45.131}],"tolerance":[{"from_nm":531,"to_nm":561,"step_nm":20,"min_percent":11.232,"max_percent":21.744}],"readings":{"shortest_seconds":2,"longest_seconds":19}}}
f4fff418 {"at":"2027-01-01T00:00:00Z","event":{"exposure":{"step":1,"revision":0,"layer":1,"material":"A","nm_per_second":1.326,"seconds":19,"limit":91.026}}}
1e3f721a {"at":"2027-01-01T00:00:00Z","event":{"reading":{"step":1,"growth":27.307}}}
eb6d97a4 {"at":"2027-01-01T00:00:00Z","event":{"exposure":{"step":2,"revision":0,"layer":1,"material":"A","nm_per_second":1.326,"seconds":9,"limit":63.719}}}
3753912d {"at":"2027-01-08T18:33:53.930184Z","event":{"interrupted":{"layer":1,"thickness":{"low":27.307,"high":40.435}}}}
7de3f5a6 {"at":"2027-01-08T18:33:53.930832Z","event":{"rescue":{"revision":1,"remaining":[58.239,96.407,125.854,117.464,44.179]}}}
bf154bcc {"at":"2027-01-01T00:00:00Z","event":{"exposure":{"step":3,"revision":1,"layer":1,"material":"A","nm_per_second":1.326,"seconds":19,"limit":58.239}}}
bd9740d4 {"at":"2027-01-01T00:00:00Z","event":{"reading":{"step":3,"growth":27.714}}}
238ee1cc {"at":"2027-01-01T00:00:00Z","event":{"exposure":{"step":4,"revision":1,"layer":1,"material":"A","nm_per_second":1.326,"seconds":19,"limit":30.525}}}
97717644 {"at":"2027-01-01T00:00:00Z","event":{"reading":{"step":4,"growth":27.714}}}
0abbb807 {"at":"2027-01-01T00:00:00Z","event":{"exposure":{"step":5,"revision":1,"layer":1,"material":"A","nm_per_second":1.326,"seconds":19,"limit":2.811}}}
67963f0e {"at":"2027-01-01T00:00:00Z","event":{"reading":{"step":5,"growth":2.811}}}
85620e54 {"at":"2027-01-01T00:00:00Z","event":{"finished":{"layer":1,"thickness":{"low":85.546,"high":98.674}}}}
4f94a9f9 {"at":"2027-01-01T00:00:00Z","event":{"exposure":{"step":6,"revision":1,"layer":2,"material":"B","nm_per_second":1.078,"seconds":19,"limit":96.407}}}
2e4497a5 {"at":"2027-01-01T00:00:00Z","event":{"reading":{"step":6,"growth":19.281}}}
d8756144 {"at":"2027-01-01T00:00:00Z","event":{"exposure":{"step":7,"revision":1,"layer":2,"material":"B","nm_per_second":1.078,"seconds":13,"limit":77.126}}}
6f1d74ea {"at":"2027-01-08T18:33:53.936831Z","event":{"interrupted":{"layer":2,"thickness":{"low":19.281,"high":34.697}}}}
6015330c {"at":"2027-01-08T18:33:53.937980Z","event":{"rescue":{"revision":2,"remaining":[66.753,123.189,117.473,41.594]}}}
d38c800a {"at":"2027-01-01T00:00:00Z","event":{"exposure":{"step":8,"revision":2,"layer":2,"material":"B","nm_per_second":1.078,"seconds":19,"limit":66.753}}}
661b1394 {"at":"2027-01-01T00:00:00Z","event":{"reading":{"step":8,"growth":22.531}}}
5f791228 {"at":"2027-01-01T00:00:00Z","event":{"exposure":{"step":9,"revision":2,"layer":2,"material":"B","nm_per_second":1.078,"seconds":19,"limit":44.222}}}
cedf3799 {"at":"2027-01-01T00:00:00Z","event":{"reading":{"step":9,"growth":22.531}}}
6322ed2a {"at":"2027-01-01T00:00:00Z","event":{"exposure":{"step":10,"revision":2,"layer":2,"material":"B","nm_per_second":1.078,"seconds":19,"limit":21.691}}}
55807252 {"at":"2027-01-01T00:00:00Z","event":{"reading":{"step":10,"growth":21.691}}}
90537667 {"at":"2027-01-01T00:00:00Z","event":{"finished":{"layer":2,"thickness":{"low":86.034,"high":101.45}}}}
69ee4c8e {"at":"2027-01-01T00:00:00Z","event":{"exposure":{"step":11,"revision":2,"layer":3,"material":"B","nm_per_second":1.078,"seconds":19,"limit":123.189}}}
4df3fc5b {"at":"2027-01-01T00:00:00Z","event":{"reading":{"step":11,"growth":22.531}}}
b2bf129b {"at":"2027-01-01T00:00:00Z","event":{"exposure":{"step":12,"revision":2,"layer":3,"material":"B","nm_per_second":1.078,"seconds":19,"limit":100.658}}}
6b5b2385 {"at":"2027-01-01T00:00:00Z","event":{"reading":{"step":12,"growth":22.531}}}
1c493640 {"at":"2027-01-01T00:00:00Z","event":{"exposure":{"step":13,"revision":2,"layer":3,"material":"B","nm_per_second":1.078,"seconds":19,"limit":78.127}}}
a7d355ec {"at":"2027-01-01T00:00:00Z","event":{"reading":{"step":13,"growth":16.532}}}
8f3f4940 {"at":"2027-01-01T00:00:00Z","event":{"exposure":{"step":14,"revision":2,"layer":3,"material":"B","nm_per_second":1.078,"seconds":19,"limit":61.595}}}
d2762c77 {"at":"2027-01-08T18:33:53.945798Z","event":{"interrupted":{"layer":3,"thickness":{"low":61.594,"high":84.125}}}}
9dd77205 {"at":"2027-01-08T18:33:53.947427Z","event":{"rescue":{"revision":3,"remaining":[22.366,117.182,60.495]}}}
6708eb3f {"at":"2027-01-01T00:00:00Z","event":{"exposure":{"step":15,"revision":3,"layer":3,"material":"B","nm_per_second":1.078,"seconds":19,"limit":22.366}}}
a10979d1 {"at":"2027-01-01T00:00:00Z","event":{"reading":{"step":15,"growth":22.366}}}
bd8f4f84 {"at":"2027-01-01T00:00:00Z","event":{"finished":{"layer":3,"thickness":{"low":83.96,"high":106.491}}}}
0edeb40a {"at":"2027-01-01T00:00:00Z","event":{"exposure":{"step":16,"revision":3,"layer":4,"material":"C","nm_per_second":0.417,"seconds":19,"limit":117.182}}}
98e6a791 {"at":"2027-01-01T00:00:00Z","event":{"reading":{"step":16,"growth":8.716}}}
67b2e9d3 {"at":"2027-01-01T00:00:00Z","event":{"exposure":{"step":17,"revision":3,"layer":4,"material":"C","nm_per_second":0.417,"seconds":19,"limit":108.466}}}
d5f92139 {"at":"2027-01-01T00:00:00Z","event":{"reading":{"step":17,"growth":8.716}}}
76c9fe2d {"at":"2027-01-01T00:00:00Z","event":{"exposure":{"step":18,"revision":3,"layer":4,"material":"C","nm_per_second":0.417,"seconds":19,"limit":99.75}}}
4ded115a {"at":"2027-01-01T00:00:00Z","event":{"reading":{"step":18,"growth":8.716}}}
1b36365b {"at":"2027-01-01T00:00:00Z","event":{"exposure":{"step":19,"revision":3,"layer":4,"material":"C","nm_per_second":0.417,"seconds":19,"limit":91.034}}}
24e9ecbd {"at":"2027-01-01T00:00:00Z","event":{"reading":{"step":19,"growth":8.716}}}
eedbbced {"at":"2027-01-01T00:00:00Z","event":{"exposure":{"step":20,"revision":3,"layer":4,"material":"C","nm_per_second":0.417,"seconds":19,"limit":82.318}}}
141fc135 {"at":"2027-01-01T00:00:00Z","event":{"reading":{"step":20,"growth":8.716}}}
6c4a838d {"at":"2027-01-01T00:00:00Z","event":{"exposure":{"step":21,"revision":3,"layer":4,"material":"C","nm_per_second":0.417,"seconds":19,"limit":73.602}}}
cab9c96d {"at":"2027-01-01T00:00:00Z","event":{"reading":{"step":21,"growth":8.716}}}
cbd14d1b {"at":"2027-01-01T00:00:00Z","event":{"exposure":{"step":22,"revision":3,"layer":4,"material":"C","nm_per_second":0.417,"seconds":19,"limit":64.886}}}
2d7e0ba3 {"at":"2027-01-01T00:00:00Z","event":{"reading":{"step":22,"growth":8.716}}}
851758b1 {"at":"2027-01-01T00:00:00Z","event":{"exposure":{"step":23,"revision":3,"layer":4,"material":"C","nm_per_second":0.417,"seconds":19,"limit":56.17}}}
7ee267ca {"at":"2027-01-01T00:00:00Z","event":{"reading":{"step":23,"growth":8.716}}}
0619155d {"at":"2027-01-01T00:00:00Z","event":{"exposure":{"step":24,"revision":3,"layer":4,"material":"C","nm_per_second":0.417,"seconds":19,"limit":47.454}}}
e9a12b8f {"at":"2027-01-01T00:00:00Z","event":{"reading":{"step":24,"growth":8.716}}}
2547ac14 {"at":"2027-01-01T00:00:00Z","event":{"exposure":{"step":25,"revision":3,"layer":4,"material":"C","nm_per_second":0.417,"seconds":19,"limit":38.738}}}
bc8d562a {"at":"2027-01-01T00:00:00Z","event":{"reading":{"step":25,"growth":8.716}}}
dddbbdda {"at":"2027-01-01T00:00:00Z","event":{"exposure":{"step":26,"revision":3,"layer":4,"material":"C","nm_per_second":0.417,"seconds":19,"limit":30.022}}}
c819d4e1 {"at":"2027-01-01T00:00:00Z","event":{"reading":{"step":26,"growth":8.716}}}
02944211 {"at":"2027-01-01T00:00:00Z","event":{"exposure":{"step":27,"revision":3,"layer":4,"material":"C","nm_per_second":0.417,"seconds":19,"limit":21.306}}}
c9f02bde {"at":"2027-01-01T00:00:00Z","event":{"reading":{"step":27,"growth":8.716}}}
3625e2f8 {"at":"2027-01-01T00:00:00Z","event":{"exposure":{"step":28,"revision":3,"layer":4,"material":"C","nm_per_second":0.417,"seconds":19,"limit":12.59}}}
a04dc749 {"at":"2027-01-01T00:00:00Z","event":{"reading":{"step":28,"growth":8.716}}}
d465260e {"at":"2027-01-01T00:00:00Z","event":{"exposure":{"step":29,"revision":3,"layer":4,"material":"C","nm_per_second":0.417,"seconds":19,"limit":3.874}}}
c76e4ea2 {"at":"2027-01-01T00:00:00Z","event":{"reading":{"step":29,"growth":3.874}}}
a3ba4b79 {"at":"2027-01-01T00:00:00Z","event":{"finished":{"layer":4,"thickness":{"low":117.182,"high":117.182}}}}
e6e41403 {"at":"2027-01-01T00:00:00Z","event":{"exposure":{"step":30,"revision":3,"layer":5,"material":"B","nm_per_second":1.078,"seconds":19,"limit":60.495}}}
e15f7644 {"at":"2027-01-01T00:00:00Z","event":{"reading":{"step":30,"growth":22.531}}}
ad3754b5 {"at":"2027-01-01T00:00:00Z","event":{"exposure":{"step":31,"revision":3,"layer":5,"material":"B","nm_per_second":1.078,"seconds":19,"limit":37.964}}}
86579b9c {"at":"2027-01-01T00:00:00Z","event":{"reading":{"step":31,"growth":22.531}}}
a22e8a74 {"at":"2027-01-01T00:00:00Z","event":{"exposure":{"step":32,"revision":3,"layer":5,"material":"B","nm_per_second":1.078,"seconds":19,"limit":15.433}}}
bb36ea85 {"at":"2027-01-01T00:00:00Z","event":{"reading":{"step":32,"growth":15.433}}}
219fd147 {"at":"2027-01-01T00:00:00Z","event":{"finished":{"layer":5,"thickness":{"low":60.495,"high":60.495}}}}
