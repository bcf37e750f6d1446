55ffe3ec {"run":"d1b4ee4d9faebdea8c6114cfdf43e74a","at":"2027-01-08T21:48:13.287158Z","recipe":{"glass_index":1.52,"materials":{"TiO2":{"index":2.35,"nm_per_second":0.300},"SiO2":{"index":1.46,"nm_per_second":0.800},"MgF2":{"index":1.38,"nm_per_second":1.000}},"layers":[{"material":"TiO2","nm":13.700},{"material":"SiO2","nm":39.100},{"material":"TiO2","nm":49.100},{"material":"SiO2","nm":21.100},{"material":"TiO2","nm":35.500},{"material":"MgF2","nm":104.700}],"tolerance":[{"from_nm":420,"to_nm":680,"step_nm":20,"min_percent":0,"max_percent":0.15}],"readings":{"shortest_seconds":1,"longest_seconds":10}}}
6013907c {"at":"2027-01-01T00:00:00Z","event":{"exposure":{"step":1,"revision":0,"layer":1,"material":"TiO2","nm_per_second":0.3,"seconds":10,"limit":13.7}}}
33ef8b04 {"at":"2027-01-01T00:00:00Z","event":{"reading":{"step":1,"growth":3.3}}}
ace88d5f {"at":"2027-01-01T00:00:00Z","event":{"exposure":{"step":2,"revision":0,"layer":1,"material":"TiO2","nm_per_second":0.3,"seconds":10,"limit":10.4}}}
63ac914f {"at":"2027-01-01T00:00:00Z","event":{"reading":{"step":2,"growth":3.3}}}
0cea9c4d {"at":"2027-01-01T00:00:00Z","event":{"exposure":{"step":3,"revision":0,"layer":1,"material":"TiO2","nm_per_second":0.3,"seconds":10,"limit":7.1}}}
2fb34b21 {"at":"2027-01-01T00:00:00Z","event":{"reading":{"step":3,"growth":3.3}}}
a65250d4 {"at":"2027-01-01T00:00:00Z","event":{"exposure":{"step":4,"revision":0,"layer":1,"material":"TiO2","nm_per_second":0.3,"seconds":10,"limit":3.8}}}
f5b2e953 {"at":"2027-01-01T00:00:00Z","event":{"reading":{"step":4,"growth":3.3}}}
af72a13d {"at":"2027-01-01T00:00:00Z","event":{"exposure":{"step":5,"revision":0,"layer":1,"material":"TiO2","nm_per_second":0.3,"seconds":10,"limit":0.5}}}
727c26ad {"at":"2027-01-01T00:00:00Z","event":{"reading":{"step":5,"growth":0.5}}}
49da5dad {"at":"2027-01-01T00:00:00Z","event":{"finished":{"layer":1,"thickness":{"low":13.7,"high":13.7}}}}
9d390362 {"at":"2027-01-01T00:00:00Z","event":{"exposure":{"step":6,"revision":0,"layer":2,"material":"SiO2","nm_per_second":0.8,"seconds":10,"limit":39.1}}}
7c1295b2 {"at":"2027-01-01T00:00:00Z","event":{"reading":{"step":6,"growth":8.8}}}
699fc932 {"at":"2027-01-01T00:00:00Z","event":{"exposure":{"step":7,"revision":0,"layer":2,"material":"SiO2","nm_per_second":0.8,"seconds":10,"limit":30.3}}}
5e71d361 {"at":"2027-01-01T00:00:00Z","event":{"reading":{"step":7,"growth":8.8}}}
4b7b4006 {"at":"2027-01-01T00:00:00Z","event":{"exposure":{"step":8,"revision":0,"layer":2,"material":"SiO2","nm_per_second":0.8,"seconds":10,"limit":21.5}}}
54b5c39e {"at":"2027-01-01T00:00:00Z","event":{"reading":{"step":8,"growth":8.8}}}
c3eab938 {"at":"2027-01-01T00:00:00Z","event":{"exposure":{"step":9,"revision":0,"layer":2,"material":"SiO2","nm_per_second":0.8,"seconds":10,"limit":12.7}}}
bd77ea2f {"at":"2027-01-01T00:00:00Z","event":{"reading":{"step":9,"growth":8.8}}}
314d5cd5 {"at":"2027-01-01T00:00:00Z","event":{"exposure":{"step":10,"revision":0,"layer":2,"material":"SiO2","nm_per_second":0.8,"seconds":10,"limit":3.9}}}
f268ee88 {"at":"2027-01-01T00:00:00Z","event":{"reading":{"step":10,"growth":3.9}}}
f0985ecd {"at":"2027-01-01T00:00:00Z","event":{"finished":{"layer":2,"thickness":{"low":39.1,"high":39.1}}}}
40fb7d1f {"at":"2027-01-01T00:00:00Z","event":{"exposure":{"step":11,"revision":0,"layer":3,"material":"TiO2","nm_per_second":0.3,"seconds":10,"limit":49.1}}}
e4da27fb {"at":"2027-01-01T00:00:00Z","event":{"reading":{"step":11,"growth":3.3}}}
27884b17 {"at":"2027-01-01T00:00:00Z","event":{"exposure":{"step":12,"revision":0,"layer":3,"material":"TiO2","nm_per_second":0.3,"seconds":10,"limit":45.8}}}
c1ebcacf {"at":"2027-01-01T00:00:00Z","event":{"reading":{"step":12,"growth":3.3}}}
1af86e92 {"at":"2027-01-01T00:00:00Z","event":{"exposure":{"step":13,"revision":0,"layer":3,"material":"TiO2","nm_per_second":0.3,"seconds":10,"limit":42.5}}}
5323e8d6 {"at":"2027-01-01T00:00:00Z","event":{"reading":{"step":13,"growth":3.3}}}
9c5c36ae {"at":"2027-01-01T00:00:00Z","event":{"exposure":{"step":14,"revision":0,"layer":3,"material":"TiO2","nm_per_second":0.3,"seconds":10,"limit":39.2}}}
f23ff109 {"at":"2027-01-01T00:00:00Z","event":{"reading":{"step":14,"growth":3.3}}}
5a207787 {"at":"2027-01-01T00:00:00Z","event":{"exposure":{"step":15,"revision":0,"layer":3,"material":"TiO2","nm_per_second":0.3,"seconds":10,"limit":35.9}}}
31ffd19f {"at":"2027-01-01T00:00:00Z","event":{"reading":{"step":15,"growth":3.3}}}
4cf69b51 {"at":"2027-01-01T00:00:00Z","event":{"exposure":{"step":16,"revision":0,"layer":3,"material":"TiO2","nm_per_second":0.3,"seconds":10,"limit":32.6}}}
bc18cbb9 {"at":"2027-01-01T00:00:00Z","event":{"reading":{"step":16,"growth":3.3}}}
bff019ee {"at":"2027-01-01T00:00:00Z","event":{"exposure":{"step":17,"revision":0,"layer":3,"material":"TiO2","nm_per_second":0.3,"seconds":10,"limit":29.3}}}
e59aedc6 {"at":"2027-01-01T00:00:00Z","event":{"reading":{"step":17,"growth":3.3}}}
5bf32175 {"at":"2027-01-01T00:00:00Z","event":{"exposure":{"step":18,"revision":0,"layer":3,"material":"TiO2","nm_per_second":0.3,"seconds":10,"limit":26.0}}}
93163b40 {"at":"2027-01-01T00:00:00Z","event":{"reading":{"step":18,"growth":3.3}}}
0a15db9c {"at":"2027-01-01T00:00:00Z","event":{"exposure":{"step":19,"revision":0,"layer":3,"material":"TiO2","nm_per_second":0.3,"seconds":10,"limit":22.7}}}
7298692b {"at":"2027-01-01T00:00:00Z","event":{"reading":{"step":19,"growth":3.3}}}
c7b90909 {"at":"2027-01-01T00:00:00Z","event":{"exposure":{"step":20,"revision":0,"layer":3,"material":"TiO2","nm_per_second":0.3,"seconds":10,"limit":19.4}}}
faa997d0 {"at":"2027-01-01T00:00:00Z","event":{"reading":{"step":20,"growth":3.3}}}
bd5666f5 {"at":"2027-01-01T00:00:00Z","event":{"exposure":{"step":21,"revision":0,"layer":3,"material":"TiO2","nm_per_second":0.3,"seconds":10,"limit":16.1}}}
96503b50 {"at":"2027-01-01T00:00:00Z","event":{"reading":{"step":21,"growth":3.3}}}
e219fd96 {"at":"2027-01-01T00:00:00Z","event":{"exposure":{"step":22,"revision":0,"layer":3,"material":"TiO2","nm_per_second":0.3,"seconds":10,"limit":12.8}}}
2a6054ef {"at":"2027-01-01T00:00:00Z","event":{"reading":{"step":22,"growth":3.3}}}
c41b0b56 {"at":"2027-01-01T00:00:00Z","event":{"exposure":{"step":23,"revision":0,"layer":3,"material":"TiO2","nm_per_second":0.3,"seconds":10,"limit":9.5}}}
2f39461e {"at":"2027-01-01T00:00:00Z","event":{"reading":{"step":23,"growth":3.3}}}
b22c83f2 {"at":"2027-01-01T00:00:00Z","event":{"exposure":{"step":24,"revision":0,"layer":3,"material":"TiO2","nm_per_second":0.3,"seconds":10,"limit":6.2}}}
a075f11e {"at":"2027-01-01T00:00:00Z","event":{"reading":{"step":24,"growth":3.3}}}
248e43cb {"at":"2027-01-01T00:00:00Z","event":{"exposure":{"step":25,"revision":0,"layer":3,"material":"TiO2","nm_per_second":0.3,"seconds":10,"limit":2.9}}}
92a023ec {"at":"2027-01-01T00:00:00Z","event":{"reading":{"step":25,"growth":2.9}}}
b3da8371 {"at":"2027-01-01T00:00:00Z","event":{"finished":{"layer":3,"thickness":{"low":49.1,"high":49.1}}}}
08b30846 {"at":"2027-01-01T00:00:00Z","event":{"exposure":{"step":26,"revision":0,"layer":4,"material":"SiO2","nm_per_second":0.8,"seconds":10,"limit":21.1}}}
9074eee2 {"at":"2027-01-01T00:00:00Z","event":{"reading":{"step":26,"growth":8.8}}}
a8d75caa {"at":"2027-01-01T00:00:00Z","event":{"exposure":{"step":27,"revision":0,"layer":4,"material":"SiO2","nm_per_second":0.8,"seconds":10,"limit":12.3}}}
25af9dac {"at":"2027-01-01T00:00:00Z","event":{"reading":{"step":27,"growth":8.8}}}
38808851 {"at":"2027-01-01T00:00:00Z","event":{"exposure":{"step":28,"revision":0,"layer":4,"material":"SiO2","nm_per_second":0.8,"seconds":10,"limit":3.5}}}
8a32bfdc {"at":"2027-01-01T00:00:00Z","event":{"reading":{"step":28,"growth":3.5}}}
f391912f {"at":"2027-01-01T00:00:00Z","event":{"finished":{"layer":4,"thickness":{"low":21.1,"high":21.1}}}}
aa4dff27 {"at":"2027-01-01T00:00:00Z","event":{"exposure":{"step":29,"revision":0,"layer":5,"material":"TiO2","nm_per_second":0.3,"seconds":10,"limit":35.5}}}
783a6c2d {"at":"2027-01-01T00:00:00Z","event":{"reading":{"step":29,"growth":3.3}}}
7f663b9a {"at":"2027-01-01T00:00:00Z","event":{"exposure":{"step":30,"revision":0,"layer":5,"material":"TiO2","nm_per_second":0.3,"seconds":10,"limit":32.2}}}
339480a1 {"at":"2027-01-01T00:00:00Z","event":{"reading":{"step":30,"growth":3.3}}}
435f0136 {"at":"2027-01-01T00:00:00Z","event":{"exposure":{"step":31,"revision":0,"layer":5,"material":"TiO2","nm_per_second":0.3,"seconds":10,"limit":28.9}}}
79de1509 {"at":"2027-01-01T00:00:00Z","event":{"reading":{"step":31,"growth":3.3}}}
153adcb2 {"at":"2027-01-01T00:00:00Z","event":{"exposure":{"step":32,"revision":0,"layer":5,"material":"TiO2","nm_per_second":0.3,"seconds":10,"limit":25.6}}}
5e34d364 {"at":"2027-01-01T00:00:00Z","event":{"reading":{"step":32,"growth":3.3}}}
0d9e4e50 {"at":"2027-01-01T00:00:00Z","event":{"exposure":{"step":33,"revision":0,"layer":5,"material":"TiO2","nm_per_second":0.3,"seconds":10,"limit":22.3}}}
69436871 {"at":"2027-01-01T00:00:00Z","event":{"reading":{"step":33,"growth":1.0}}}
2b652a47 {"at":"2027-01-01T00:00:00Z","event":{"exposure":{"step":34,"revision":0,"layer":5,"material":"TiO2","nm_per_second":0.3,"seconds":1,"limit":21.3}}}
22907870 {"at":"2027-01-01T00:00:00Z","event":{"reading":{"step":34,"growth":0.3}}}
ab99442f {"at":"2027-01-01T00:00:00Z","event":"paused"}
