6c5efdf9 {"run":"daeea1734477456d6a8a7f43e8b0ac95","at":"2027-01-08T18:30:42.120081Z","recipe":{"glass_index":1.52,"materials":{"H":{"index":2.2,"nm_per_second":1.000},"L":{"index":1.46,"nm_per_second":1.000}},"layers":[{"material":"H","nm":95.000},{"material":"L","nm":72.000},{"material":"H","nm":58.000},{"material":"L","nm":80.000},{"material":"H","nm":65.000},{"material":"L","nm":56.000},{"material":"H","nm":130.000},{"material":"L","nm":38.000},{"material":"H","nm":91.000},{"material":"L","nm":32.000},{"material":"H","nm":97.000},{"material":"L","nm":90.000},{"material":"H","nm":37.000},{"material":"L","nm":108.000},{"material":"H","nm":42.000},{"material":"L","nm":81.000}],"tolerance":[{"from_nm":510,"to_nm":510,"step_nm":5,"min_percent":24,"max_percent":74}],"readings":{"shortest_seconds":1,"longest_seconds":200}}}
71df04fc {"at":"2027-01-01T00:00:00Z","event":{"exposure":{"step":1,"revision":0,"layer":1,"material":"H","nm_per_second":1.0,"seconds":4,"limit":95.0}}}
0cbeccc8 {"at":"2027-01-08T18:30:42.133703Z","event":{"interrupted":{"layer":1,"thickness":{"low":0.000,"high":4.400}}}}
b2cea31c {"at":"2027-01-08T18:30:42.134530Z","event":{"rescue":{"revision":1,"remaining":[92.800,72.000,58.000,80.000,65.000,56.000,130.000,38.000,91.000,32.000,97.000,90.000,37.000,108.000,42.000,81.000]}}}
57d80a11 {"at":"2027-01-01T00:00:00Z","event":{"exposure":{"step":2,"revision":1,"layer":1,"material":"H","nm_per_second":1.0,"seconds":200,"limit":92.8}}}
281e91d4 {"at":"2027-01-01T00:00:00Z","event":{"reading":{"step":2,"growth":92.8}}}
629ccdc0 {"at":"2027-01-01T00:00:00Z","event":{"finished":{"layer":1,"thickness":{"low":92.8,"high":97.2}}}}
5e4f9626 {"at":"2027-01-01T00:00:00Z","event":{"exposure":{"step":3,"revision":1,"layer":2,"material":"L","nm_per_second":1.0,"seconds":13,"limit":72.0}}}
3ab29c00 {"at":"2027-01-08T18:30:42.148233Z","event":{"interrupted":{"layer":2,"thickness":{"low":0.000,"high":14.300}}}}
7f3bff7f {"at":"2027-01-08T18:30:42.148950Z","event":{"rescue":{"revision":2,"remaining":[64.850,58.000,80.000,65.000,56.000,130.000,38.000,91.000,32.000,97.000,90.000,37.000,108.000,42.000,81.000]}}}
f5d0c593 {"at":"2027-01-01T00:00:00Z","event":{"exposure":{"step":4,"revision":2,"layer":2,"material":"L","nm_per_second":1.0,"seconds":200,"limit":64.85}}}
54167035 {"at":"2027-01-01T00:00:00Z","event":{"reading":{"step":4,"growth":64.85}}}
8b22b307 {"at":"2027-01-01T00:00:00Z","event":{"finished":{"layer":2,"thickness":{"low":64.85,"high":79.15}}}}
c82b2080 {"at":"2027-01-01T00:00:00Z","event":{"exposure":{"step":5,"revision":2,"layer":3,"material":"H","nm_per_second":1.0,"seconds":5,"limit":58.0}}}
f7321b39 {"at":"2027-01-08T18:30:42.165028Z","event":{"interrupted":{"layer":3,"thickness":{"low":0.000,"high":5.500}}}}
c5e13e30 {"at":"2027-01-08T18:30:42.165921Z","event":{"rescue":{"revision":3,"remaining":[55.250,80.000,65.000,56.000,130.000,38.000,91.000,32.000,97.000,90.000,37.000,108.000,42.000,81.000]}}}
53bb9355 {"at":"2027-01-01T00:00:00Z","event":{"exposure":{"step":6,"revision":3,"layer":3,"material":"H","nm_per_second":1.0,"seconds":200,"limit":55.25}}}
b7388ec2 {"at":"2027-01-01T00:00:00Z","event":{"reading":{"step":6,"growth":55.25}}}
d328f3bf {"at":"2027-01-01T00:00:00Z","event":{"finished":{"layer":3,"thickness":{"low":55.25,"high":60.75}}}}
06b70b98 {"at":"2027-01-01T00:00:00Z","event":{"exposure":{"step":7,"revision":3,"layer":4,"material":"L","nm_per_second":1.0,"seconds":7,"limit":80.0}}}
9858b082 {"at":"2027-01-08T18:30:42.193400Z","event":{"interrupted":{"layer":4,"thickness":{"low":0.000,"high":7.700}}}}
90a239e4 {"at":"2027-01-08T18:30:42.194451Z","event":{"rescue":{"revision":4,"remaining":[76.150,65.000,56.000,130.000,38.000,91.000,32.000,97.000,90.000,37.000,108.000,42.000,81.000]}}}
d202b02c {"at":"2027-01-01T00:00:00Z","event":{"exposure":{"step":8,"revision":4,"layer":4,"material":"L","nm_per_second":1.0,"seconds":200,"limit":76.15}}}
9abb4a5c {"at":"2027-01-01T00:00:00Z","event":{"reading":{"step":8,"growth":76.15}}}
0549d823 {"at":"2027-01-01T00:00:00Z","event":{"finished":{"layer":4,"thickness":{"low":76.15,"high":83.85}}}}
d237acb5 {"at":"2027-01-01T00:00:00Z","event":{"exposure":{"step":9,"revision":4,"layer":5,"material":"H","nm_per_second":1.0,"seconds":11,"limit":65.0}}}
bbceb4c6 {"at":"2027-01-08T18:30:42.231251Z","event":{"interrupted":{"layer":5,"thickness":{"low":0.000,"high":12.100}}}}
fe4a2bc5 {"at":"2027-01-08T18:30:42.232537Z","event":{"rescue":{"revision":5,"remaining":[50.397,56.311,125.106,31.738,94.652,31.043,109.035,93.124,33.900,110.454,43.026,87.373]}}}
df9144f3 {"at":"2027-01-01T00:00:00Z","event":{"exposure":{"step":10,"revision":5,"layer":5,"material":"H","nm_per_second":1.0,"seconds":200,"limit":50.397}}}
63a33217 {"at":"2027-01-01T00:00:00Z","event":{"reading":{"step":10,"growth":50.397}}}
1557496c {"at":"2027-01-01T00:00:00Z","event":{"finished":{"layer":5,"thickness":{"low":50.397,"high":62.497}}}}
2cf4eb9e {"at":"2027-01-01T00:00:00Z","event":{"exposure":{"step":11,"revision":5,"layer":6,"material":"L","nm_per_second":1.0,"seconds":9,"limit":56.311}}}
5b048344 {"at":"2027-01-08T18:30:42.273237Z","event":{"interrupted":{"layer":6,"thickness":{"low":0.000,"high":9.900}}}}
60c7bcdf {"at":"2027-01-08T18:30:42.274616Z","event":{"rescue":{"revision":6,"remaining":[50.090,118.933,28.139,95.612,32.082,116.977,95.419,32.277,111.682,42.749,89.547]}}}
bff03fdc {"at":"2027-01-01T00:00:00Z","event":{"exposure":{"step":12,"revision":6,"layer":6,"material":"L","nm_per_second":1.0,"seconds":200,"limit":50.09}}}
6ba4c42e {"at":"2027-01-01T00:00:00Z","event":{"reading":{"step":12,"growth":50.09}}}
58d2ed48 {"at":"2027-01-01T00:00:00Z","event":{"finished":{"layer":6,"thickness":{"low":50.09,"high":59.99}}}}
0a800e3e {"at":"2027-01-01T00:00:00Z","event":{"exposure":{"step":13,"revision":6,"layer":7,"material":"H","nm_per_second":1.0,"seconds":5,"limit":118.933}}}
936e14f1 {"at":"2027-01-08T18:30:42.325089Z","event":{"interrupted":{"layer":7,"thickness":{"low":0.000,"high":5.500}}}}
c0083860 {"at":"2027-01-08T18:30:42.330157Z","event":{"rescue":{"revision":7,"remaining":[110.589,26.240,95.005,33.642,121.909,96.809,30.761,112.356,42.239,90.788]}}}
0ec59c82 {"at":"2027-01-01T00:00:00Z","event":{"exposure":{"step":14,"revision":7,"layer":7,"material":"H","nm_per_second":1.0,"seconds":200,"limit":110.589}}}
c748debe {"at":"2027-01-01T00:00:00Z","event":{"reading":{"step":14,"growth":110.589}}}
e234d854 {"at":"2027-01-01T00:00:00Z","event":{"finished":{"layer":7,"thickness":{"low":110.589,"high":116.089}}}}
41e81c42 {"at":"2027-01-01T00:00:00Z","event":{"exposure":{"step":15,"revision":7,"layer":8,"material":"L","nm_per_second":1.0,"seconds":8,"limit":26.24}}}
3ad99c24 {"at":"2027-01-08T18:30:42.403749Z","event":{"interrupted":{"layer":8,"thickness":{"low":0.000,"high":8.800}}}}
ce9fadc2 {"at":"2027-01-08T18:30:42.405294Z","event":{"rescue":{"revision":8,"remaining":[21.840,95.005,33.642,121.909,96.809,30.761,112.356,42.239,90.788]}}}
e6c7c9ec {"at":"2027-01-01T00:00:00Z","event":{"exposure":{"step":16,"revision":8,"layer":8,"material":"L","nm_per_second":1.0,"seconds":200,"limit":21.84}}}
0e9ac90c {"at":"2027-01-01T00:00:00Z","event":{"reading":{"step":16,"growth":21.84}}}
efaff2e5 {"at":"2027-01-01T00:00:00Z","event":{"finished":{"layer":8,"thickness":{"low":21.84,"high":30.64}}}}
b8ff4295 {"at":"2027-01-01T00:00:00Z","event":{"exposure":{"step":17,"revision":8,"layer":9,"material":"H","nm_per_second":1.0,"seconds":4,"limit":95.005}}}
351ec49f {"at":"2027-01-08T18:30:42.534479Z","event":{"interrupted":{"layer":9,"thickness":{"low":0.000,"high":4.400}}}}
da0901a4 {"at":"2027-01-08T18:30:42.536714Z","event":{"rescue":{"revision":9,"remaining":[92.805,33.642,121.909,96.809,30.761,112.356,42.239,90.788]}}}
d9a116b4 {"at":"2027-01-01T00:00:00Z","event":{"exposure":{"step":18,"revision":9,"layer":9,"material":"H","nm_per_second":1.0,"seconds":200,"limit":92.805}}}
81bb5794 {"at":"2027-01-01T00:00:00Z","event":{"reading":{"step":18,"growth":92.805}}}
ebab44c2 {"at":"2027-01-01T00:00:00Z","event":{"finished":{"layer":9,"thickness":{"low":92.805,"high":97.205}}}}
6a81d933 {"at":"2027-01-01T00:00:00Z","event":{"exposure":{"step":19,"revision":9,"layer":10,"material":"L","nm_per_second":1.0,"seconds":10,"limit":33.642}}}
25170c94 {"at":"2027-01-08T18:30:42.730545Z","event":{"interrupted":{"layer":10,"thickness":{"low":0.000,"high":11.000}}}}
eb76a20d {"at":"2027-01-08T18:30:42.732954Z","event":{"rescue":{"revision":10,"remaining":[30.858,126.965,97.772,26.512,112.872,41.064,93.090]}}}
43385248 {"at":"2027-01-01T00:00:00Z","event":{"exposure":{"step":20,"revision":10,"layer":10,"material":"L","nm_per_second":1.0,"seconds":200,"limit":30.858}}}
10151df2 {"at":"2027-01-01T00:00:00Z","event":{"reading":{"step":20,"growth":30.858}}}
11344c1b {"at":"2027-01-01T00:00:00Z","event":{"finished":{"layer":10,"thickness":{"low":30.858,"high":41.858}}}}
ebab0f8b {"at":"2027-01-01T00:00:00Z","event":{"exposure":{"step":21,"revision":10,"layer":11,"material":"H","nm_per_second":1.0,"seconds":1,"limit":126.965}}}
43114353 {"at":"2027-01-08T18:30:43.317246Z","event":{"interrupted":{"layer":11,"thickness":{"low":0.000,"high":1.100}}}}
c36b3d75 {"at":"2027-01-08T18:30:43.318948Z","event":{"rescue":{"revision":11,"remaining":[126.415,97.772,26.512,112.872,41.064,93.090]}}}
74b1be02 {"at":"2027-01-01T00:00:00Z","event":{"exposure":{"step":22,"revision":11,"layer":11,"material":"H","nm_per_second":1.0,"seconds":200,"limit":126.415}}}
d065d21f {"at":"2027-01-01T00:00:00Z","event":{"reading":{"step":22,"growth":126.415}}}
ada1fe3d {"at":"2027-01-01T00:00:00Z","event":{"finished":{"layer":11,"thickness":{"low":126.415,"high":127.515}}}}
659bb3fa {"at":"2027-01-01T00:00:00Z","event":{"exposure":{"step":23,"revision":11,"layer":12,"material":"L","nm_per_second":1.0,"seconds":13,"limit":97.772}}}
4b5b2142 {"at":"2027-01-08T18:30:43.561934Z","event":{"interrupted":{"layer":12,"thickness":{"low":0.000,"high":14.300}}}}
c7db14cd {"at":"2027-01-08T18:30:43.564799Z","event":{"rescue":{"revision":12,"remaining":[93.537,28.715,113.896,40.723,92.531]}}}
48639262 {"at":"2027-01-01T00:00:00Z","event":{"exposure":{"step":24,"revision":12,"layer":12,"material":"L","nm_per_second":1.0,"seconds":200,"limit":93.537}}}
d69ad578 {"at":"2027-01-01T00:00:00Z","event":{"reading":{"step":24,"growth":93.537}}}
f8ad5b5f {"at":"2027-01-01T00:00:00Z","event":{"finished":{"layer":12,"thickness":{"low":93.537,"high":107.837}}}}
fae46de5 {"at":"2027-01-01T00:00:00Z","event":{"exposure":{"step":25,"revision":12,"layer":13,"material":"H","nm_per_second":1.0,"seconds":11,"limit":28.715}}}
f3509c10 {"at":"2027-01-08T18:30:43.798933Z","event":{"interrupted":{"layer":13,"thickness":{"low":0.000,"high":12.100}}}}
7c3cbd95 {"at":"2027-01-08T18:30:43.803464Z","event":{"rescue":{"revision":13,"remaining":[18.504,110.414,17.870,107.010]}}}
8f1a3675 {"at":"2027-01-01T00:00:00Z","event":{"exposure":{"step":26,"revision":13,"layer":13,"material":"H","nm_per_second":1.0,"seconds":200,"limit":18.504}}}
e89f6ab4 {"at":"2027-01-01T00:00:00Z","event":{"reading":{"step":26,"growth":18.504}}}
86628457 {"at":"2027-01-01T00:00:00Z","event":{"finished":{"layer":13,"thickness":{"low":18.504,"high":30.604}}}}
56c7b0a0 {"at":"2027-01-01T00:00:00Z","event":{"exposure":{"step":27,"revision":13,"layer":14,"material":"L","nm_per_second":1.0,"seconds":4,"limit":110.414}}}
19fe12a4 {"at":"2027-01-08T18:30:44.054960Z","event":{"interrupted":{"layer":14,"thickness":{"low":0.000,"high":4.400}}}}
7a8e9a34 {"at":"2027-01-08T18:30:44.058127Z","event":{"rescue":{"revision":14,"remaining":[108.214,17.870,107.010]}}}
b4705c9d {"at":"2027-01-01T00:00:00Z","event":{"exposure":{"step":28,"revision":14,"layer":14,"material":"L","nm_per_second":1.0,"seconds":200,"limit":108.214}}}
82ea9a4a {"at":"2027-01-01T00:00:00Z","event":{"reading":{"step":28,"growth":108.214}}}
ac4de112 {"at":"2027-01-01T00:00:00Z","event":{"finished":{"layer":14,"thickness":{"low":108.214,"high":112.614}}}}
396ef5b2 {"at":"2027-01-01T00:00:00Z","event":{"exposure":{"step":29,"revision":14,"layer":15,"material":"H","nm_per_second":1.0,"seconds":14,"limit":17.87}}}
e7c8b09c {"at":"2027-01-08T18:30:44.311152Z","event":{"interrupted":{"layer":15,"thickness":{"low":0.000,"high":15.400}}}}
5a9486c6 {"at":"2027-01-08T18:30:44.321999Z","event":{"rescue":{"revision":15,"remaining":[5.941,115.376]}}}
222d3e97 {"at":"2027-01-01T00:00:00Z","event":{"exposure":{"step":30,"revision":15,"layer":15,"material":"H","nm_per_second":1.0,"seconds":200,"limit":5.941}}}
11dbabf9 {"at":"2027-01-01T00:00:00Z","event":{"reading":{"step":30,"growth":5.941}}}
121c37dd {"at":"2027-01-01T00:00:00Z","event":{"finished":{"layer":15,"thickness":{"low":5.941,"high":21.341}}}}
8af34ea5 {"at":"2027-01-01T00:00:00Z","event":{"exposure":{"step":31,"revision":15,"layer":16,"material":"L","nm_per_second":1.0,"seconds":200,"limit":115.376}}}
cbfc7f42 {"at":"2027-01-01T00:00:00Z","event":{"reading":{"step":31,"growth":115.376}}}
762d8afe {"at":"2027-01-01T00:00:00Z","event":{"finished":{"layer":16,"thickness":{"low":115.376,"high":115.376}}}}
