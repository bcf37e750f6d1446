d79bcc59 {"run":"20f2d9f798ad71fdc4ab47ebc5975a1d","at":"2027-01-08T18:33:53.886954Z","recipe":{"glass_index":1.58,"materials":{"A":{"index":2.103,"nm_per_second":1.326},"B":{"index":1.999,"nm_per_second":1.078},"C":{"index":2.285,"nm_per_second":0.417}},"layers":[{"material":"A","nm":91.026},{"material":"B","nm":97.259},{"material":"B","nm":126.706},{"material":"C","nm":126.435},{"material":"B","nm":45.131}],"tolerance":[{"from_nm":531,"to_nm":561,"step_nm":20,"min_percent":11.232,"max_percent":21.744}],"readings":{"shortest_seconds":2,"longest_seconds":19}}}
e26660f3 {"at":"2027-01-01T00:00:00Z","event":{"exposure":{"step":1,"revision":0,"layer":1,"material":"A","nm_per_second":1.326,"seconds":19,"limit":91.026}}}
fb42ca93 {"at":"2027-01-01T00:00:00Z","event":{"reading":{"step":1,"growth":27.307}}}
b483c80f {"at":"2027-01-01T00:00:00Z","event":{"exposure":{"step":2,"revision":0,"layer":1,"material":"A","nm_per_second":1.326,"seconds":8,"limit":63.719}}}
8698ccd8 {"at":"2027-01-08T18:33:53.895442Z","event":{"interrupted":{"layer":1,"thickness":{"low":27.307,"high":38.976}}}}
f265fcbd {"at":"2027-01-08T18:33:53.896182Z","event":{"rescue":{"revision":1,"remaining":[59.114,96.599,126.046,117.541,44.458]}}}
aaa6b906 {"at":"2027-01-01T00:00:00Z","event":{"exposure":{"step":3,"revision":1,"layer":1,"material":"A","nm_per_second":1.326,"seconds":19,"limit":59.114}}}
f281199b {"at":"2027-01-01T00:00:00Z","event":{"reading":{"step":3,"growth":27.714}}}
b6319e8e {"at":"2027-01-01T00:00:00Z","event":{"exposure":{"step":4,"revision":1,"layer":1,"material":"A","nm_per_second":1.326,"seconds":19,"limit":31.4}}}
6cf46e50 {"at":"2027-01-01T00:00:00Z","event":{"reading":{"step":4,"growth":27.714}}}
87cf73f1 {"at":"2027-01-01T00:00:00Z","event":{"exposure":{"step":5,"revision":1,"layer":1,"material":"A","nm_per_second":1.326,"seconds":19,"limit":3.686}}}
47d11850 {"at":"2027-01-01T00:00:00Z","event":{"reading":{"step":5,"growth":3.686}}}
9329763f {"at":"2027-01-01T00:00:00Z","event":{"finished":{"layer":1,"thickness":{"low":86.421,"high":98.09}}}}
bd30ca03 {"at":"2027-01-01T00:00:00Z","event":{"exposure":{"step":6,"revision":1,"layer":2,"material":"B","nm_per_second":1.078,"seconds":19,"limit":96.599}}}
2a46097b {"at":"2027-01-01T00:00:00Z","event":{"reading":{"step":6,"growth":22.531}}}
c408fbe3 {"at":"2027-01-01T00:00:00Z","event":{"exposure":{"step":7,"revision":1,"layer":2,"material":"B","nm_per_second":1.078,"seconds":19,"limit":74.068}}}
ec1f218c {"at":"2027-01-01T00:00:00Z","event":{"reading":{"step":7,"growth":22.531}}}
f1bf2c8a {"at":"2027-01-01T00:00:00Z","event":{"exposure":{"step":8,"revision":1,"layer":2,"material":"B","nm_per_second":1.078,"seconds":19,"limit":51.537}}}
fe32e050 {"at":"2027-01-01T00:00:00Z","event":{"reading":{"step":8,"growth":22.531}}}
b7cff485 {"at":"2027-01-01T00:00:00Z","event":{"exposure":{"step":9,"revision":1,"layer":2,"material":"B","nm_per_second":1.078,"seconds":19,"limit":29.006}}}
56645f4a {"at":"2027-01-01T00:00:00Z","event":{"reading":{"step":9,"growth":22.531}}}
fdc5d1fa {"at":"2027-01-01T00:00:00Z","event":{"exposure":{"step":10,"revision":1,"layer":2,"material":"B","nm_per_second":1.078,"seconds":19,"limit":6.475}}}
2cfb19ff {"at":"2027-01-01T00:00:00Z","event":{"reading":{"step":10,"growth":6.475}}}
22d7f91e {"at":"2027-01-01T00:00:00Z","event":{"finished":{"layer":2,"thickness":{"low":96.599,"high":96.599}}}}
62457e47 {"at":"2027-01-01T00:00:00Z","event":{"exposure":{"step":11,"revision":1,"layer":3,"material":"B","nm_per_second":1.078,"seconds":19,"limit":126.046}}}
477e40a2 {"at":"2027-01-01T00:00:00Z","event":{"reading":{"step":11,"growth":22.531}}}
07077eb5 {"at":"2027-01-01T00:00:00Z","event":{"exposure":{"step":12,"revision":1,"layer":3,"material":"B","nm_per_second":1.078,"seconds":19,"limit":103.515}}}
823719db {"at":"2027-01-01T00:00:00Z","event":{"reading":{"step":12,"growth":15.282}}}
e0ddd7ca {"at":"2027-01-01T00:00:00Z","event":{"exposure":{"step":13,"revision":1,"layer":3,"material":"B","nm_per_second":1.078,"seconds":19,"limit":88.233}}}
74a74149 {"at":"2027-01-08T18:33:53.903475Z","event":{"interrupted":{"layer":3,"thickness":{"low":37.813,"high":60.344}}}}
f8cf5c47 {"at":"2027-01-08T18:33:53.905018Z","event":{"rescue":{"revision":2,"remaining":[60.930,117.214,49.837]}}}
bcb38bf5 {"at":"2027-01-01T00:00:00Z","event":{"exposure":{"step":14,"revision":2,"layer":3,"material":"B","nm_per_second":1.078,"seconds":15,"limit":60.93}}}
98aaf0ea {"at":"2027-01-08T18:33:53.912850Z","event":{"interrupted":{"layer":3,"thickness":{"low":37.813,"high":78.131}}}}
62fa2342 {"at":"2027-01-08T18:33:53.914390Z","event":{"rescue":{"revision":3,"remaining":[37.311,119.761,55.154]}}}
a41662e5 {"at":"2027-01-01T00:00:00Z","event":{"exposure":{"step":15,"revision":3,"layer":3,"material":"B","nm_per_second":1.078,"seconds":19,"limit":37.311}}}
64c5ad97 {"at":"2027-01-01T00:00:00Z","event":{"reading":{"step":15,"growth":22.531}}}
574df65b {"at":"2027-01-01T00:00:00Z","event":{"exposure":{"step":16,"revision":3,"layer":3,"material":"B","nm_per_second":1.078,"seconds":19,"limit":14.78}}}
37735942 {"at":"2027-01-01T00:00:00Z","event":{"reading":{"step":16,"growth":14.78}}}
58dc7202 {"at":"2027-01-01T00:00:00Z","event":{"finished":{"layer":3,"thickness":{"low":75.124,"high":115.442}}}}
b1ccaa1c {"at":"2027-01-01T00:00:00Z","event":{"exposure":{"step":17,"revision":3,"layer":4,"material":"C","nm_per_second":0.417,"seconds":19,"limit":119.761}}}
55747267 {"at":"2027-01-01T00:00:00Z","event":{"reading":{"step":17,"growth":8.716}}}
8b854cd3 {"at":"2027-01-01T00:00:00Z","event":{"exposure":{"step":18,"revision":3,"layer":4,"material":"C","nm_per_second":0.417,"seconds":19,"limit":111.045}}}
27c134e6 {"at":"2027-01-01T00:00:00Z","event":{"reading":{"step":18,"growth":8.716}}}
b1da6982 {"at":"2027-01-01T00:00:00Z","event":{"exposure":{"step":19,"revision":3,"layer":4,"material":"C","nm_per_second":0.417,"seconds":19,"limit":102.329}}}
ad0b3544 {"at":"2027-01-01T00:00:00Z","event":{"reading":{"step":19,"growth":8.716}}}
984c1171 {"at":"2027-01-01T00:00:00Z","event":{"exposure":{"step":20,"revision":3,"layer":4,"material":"C","nm_per_second":0.417,"seconds":19,"limit":93.613}}}
43526887 {"at":"2027-01-01T00:00:00Z","event":{"reading":{"step":20,"growth":8.716}}}
b64cab06 {"at":"2027-01-01T00:00:00Z","event":{"exposure":{"step":21,"revision":3,"layer":4,"material":"C","nm_per_second":0.417,"seconds":19,"limit":84.897}}}
45a71366 {"at":"2027-01-01T00:00:00Z","event":{"reading":{"step":21,"growth":8.716}}}
d4878a6c {"at":"2027-01-01T00:00:00Z","event":{"exposure":{"step":22,"revision":3,"layer":4,"material":"C","nm_per_second":0.417,"seconds":19,"limit":76.181}}}
500c4c0f {"at":"2027-01-01T00:00:00Z","event":{"reading":{"step":22,"growth":8.716}}}
20da0e3d {"at":"2027-01-01T00:00:00Z","event":{"exposure":{"step":23,"revision":3,"layer":4,"material":"C","nm_per_second":0.417,"seconds":19,"limit":67.465}}}
c0d4cacd {"at":"2027-01-01T00:00:00Z","event":{"reading":{"step":23,"growth":8.716}}}
2e69e46a {"at":"2027-01-01T00:00:00Z","event":{"exposure":{"step":24,"revision":3,"layer":4,"material":"C","nm_per_second":0.417,"seconds":19,"limit":58.749}}}
26341b3a {"at":"2027-01-01T00:00:00Z","event":{"reading":{"step":24,"growth":8.716}}}
f3217de9 {"at":"2027-01-01T00:00:00Z","event":{"exposure":{"step":25,"revision":3,"layer":4,"material":"C","nm_per_second":0.417,"seconds":19,"limit":50.033}}}
f6e0143b {"at":"2027-01-01T00:00:00Z","event":{"reading":{"step":25,"growth":8.716}}}
469476f6 {"at":"2027-01-01T00:00:00Z","event":{"exposure":{"step":26,"revision":3,"layer":4,"material":"C","nm_per_second":0.417,"seconds":19,"limit":41.317}}}
d615f333 {"at":"2027-01-01T00:00:00Z","event":{"reading":{"step":26,"growth":8.716}}}
8129f3a4 {"at":"2027-01-01T00:00:00Z","event":{"exposure":{"step":27,"revision":3,"layer":4,"material":"C","nm_per_second":0.417,"seconds":19,"limit":32.601}}}
f92f0b30 {"at":"2027-01-01T00:00:00Z","event":{"reading":{"step":27,"growth":8.716}}}
3622e078 {"at":"2027-01-01T00:00:00Z","event":{"exposure":{"step":28,"revision":3,"layer":4,"material":"C","nm_per_second":0.417,"seconds":19,"limit":23.885}}}
84e0f990 {"at":"2027-01-01T00:00:00Z","event":{"reading":{"step":28,"growth":8.716}}}
f5f76592 {"at":"2027-01-01T00:00:00Z","event":{"exposure":{"step":29,"revision":3,"layer":4,"material":"C","nm_per_second":0.417,"seconds":19,"limit":15.169}}}
575cfa74 {"at":"2027-01-01T00:00:00Z","event":{"reading":{"step":29,"growth":8.716}}}
ca8dd0bc {"at":"2027-01-01T00:00:00Z","event":{"exposure":{"step":30,"revision":3,"layer":4,"material":"C","nm_per_second":0.417,"seconds":19,"limit":6.453}}}
d3a44a04 {"at":"2027-01-01T00:00:00Z","event":{"reading":{"step":30,"growth":6.453}}}
6182d570 {"at":"2027-01-01T00:00:00Z","event":{"finished":{"layer":4,"thickness":{"low":119.761,"high":119.761}}}}
f7aeaaee {"at":"2027-01-01T00:00:00Z","event":{"exposure":{"step":31,"revision":3,"layer":5,"material":"B","nm_per_second":1.078,"seconds":19,"limit":55.154}}}
9c0edf8a {"at":"2027-01-01T00:00:00Z","event":{"reading":{"step":31,"growth":22.531}}}
f9d787f5 {"at":"2027-01-01T00:00:00Z","event":{"exposure":{"step":32,"revision":3,"layer":5,"material":"B","nm_per_second":1.078,"seconds":19,"limit":32.623}}}
2c30a381 {"at":"2027-01-01T00:00:00Z","event":{"reading":{"step":32,"growth":22.531}}}
774376a7 {"at":"2027-01-01T00:00:00Z","event":{"exposure":{"step":33,"revision":3,"layer":5,"material":"B","nm_per_second":1.078,"seconds":19,"limit":10.092}}}
93ca8d63 {"at":"2027-01-01T00:00:00Z","event":{"reading":{"step":33,"growth":10.092}}}
60ca5ecb {"at":"2027-01-01T00:00:00Z","event":{"finished":{"layer":5,"thickness":{"low":55.154,"high":55.154}}}}
