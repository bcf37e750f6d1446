0b6d1777 {"run":"f82f6f33ad84ac159c3b5518eda712f8","at":"2027-01-08T18:31:34.106262Z","recipe":{"glass_index":1.52,"materials":{"H":{"index":2.24,"nm_per_second":1.000},"L":{"index":1.46,"nm_per_second":1.000}},"layers":[{"material":"H","nm":99.000},{"material":"L","nm":90.000},{"material":"H","nm":101.000},{"material":"L","nm":118.000},{"material":"H","nm":39.000},{"material":"L","nm":124.000},{"material":"H","nm":104.000},{"material":"L","nm":111.000},{"material":"H","nm":66.000},{"material":"L","nm":93.000},{"material":"H","nm":61.000},{"material":"L","nm":97.000},{"material":"H","nm":83.000},{"material":"L","nm":72.000},{"material":"H","nm":83.000},{"material":"L","nm":96.000},{"material":"H","nm":121.000}],"tolerance":[{"from_nm":590,"to_nm":590,"step_nm":5,"min_percent":79,"max_percent":95}],"readings":{"shortest_seconds":1,"longest_seconds":200}}}
000be674 {"at":"2027-01-01T00:00:00Z","event":{"exposure":{"step":1,"revision":0,"layer":1,"material":"H","nm_per_second":1.0,"seconds":4,"limit":99.0}}}
2e36dc03 {"at":"2027-01-08T18:31:34.134018Z","event":{"interrupted":{"layer":1,"thickness":{"low":0.000,"high":4.400}}}}
9b1d600f {"at":"2027-01-08T18:31:34.136298Z","event":{"rescue":{"revision":1,"remaining":[96.800,90.000,101.000,118.000,39.000,124.000,104.000,111.000,66.000,93.000,61.000,97.000,83.000,72.000,83.000,96.000,121.000]}}}
b3af1b69 {"at":"2027-01-01T00:00:00Z","event":{"exposure":{"step":2,"revision":1,"layer":1,"material":"H","nm_per_second":1.0,"seconds":200,"limit":96.8}}}
57522d81 {"at":"2027-01-01T00:00:00Z","event":{"reading":{"step":2,"growth":96.8}}}
f732adf9 {"at":"2027-01-01T00:00:00Z","event":{"finished":{"layer":1,"thickness":{"low":96.8,"high":101.2}}}}
d0ddcd87 {"at":"2027-01-01T00:00:00Z","event":{"exposure":{"step":3,"revision":1,"layer":2,"material":"L","nm_per_second":1.0,"seconds":13,"limit":90.0}}}
6a4947b4 {"at":"2027-01-08T18:31:34.161642Z","event":{"interrupted":{"layer":2,"thickness":{"low":0.000,"high":14.300}}}}
9c43f43b {"at":"2027-01-08T18:31:34.162468Z","event":{"rescue":{"revision":2,"remaining":[82.850,101.000,118.000,39.000,124.000,104.000,111.000,66.000,93.000,61.000,97.000,83.000,72.000,83.000,96.000,121.000]}}}
c06082e8 {"at":"2027-01-01T00:00:00Z","event":{"exposure":{"step":4,"revision":2,"layer":2,"material":"L","nm_per_second":1.0,"seconds":200,"limit":82.85}}}
c233671a {"at":"2027-01-01T00:00:00Z","event":{"reading":{"step":4,"growth":82.85}}}
af935dac {"at":"2027-01-01T00:00:00Z","event":{"finished":{"layer":2,"thickness":{"low":82.85,"high":97.15}}}}
9959ea83 {"at":"2027-01-01T00:00:00Z","event":{"exposure":{"step":5,"revision":2,"layer":3,"material":"H","nm_per_second":1.0,"seconds":8,"limit":101.0}}}
9ca91cb0 {"at":"2027-01-08T18:31:34.207808Z","event":{"interrupted":{"layer":3,"thickness":{"low":0.000,"high":8.800}}}}
71ef892b {"at":"2027-01-08T18:31:34.214294Z","event":{"rescue":{"revision":3,"remaining":[96.600,118.000,39.000,124.000,104.000,111.000,66.000,93.000,61.000,97.000,83.000,72.000,83.000,96.000,121.000]}}}
10c3cc70 {"at":"2027-01-01T00:00:00Z","event":{"exposure":{"step":6,"revision":3,"layer":3,"material":"H","nm_per_second":1.0,"seconds":200,"limit":96.6}}}
41fa8906 {"at":"2027-01-01T00:00:00Z","event":{"reading":{"step":6,"growth":96.6}}}
c55426ab {"at":"2027-01-01T00:00:00Z","event":{"finished":{"layer":3,"thickness":{"low":96.6,"high":105.4}}}}
bbf205a7 {"at":"2027-01-01T00:00:00Z","event":{"exposure":{"step":7,"revision":3,"layer":4,"material":"L","nm_per_second":1.0,"seconds":11,"limit":118.0}}}
479dd3e5 {"at":"2027-01-08T18:31:34.269688Z","event":{"interrupted":{"layer":4,"thickness":{"low":0.000,"high":12.100}}}}
9a075aaf {"at":"2027-01-08T18:31:34.271883Z","event":{"rescue":{"revision":4,"remaining":[111.950,39.000,124.000,104.000,111.000,66.000,93.000,61.000,97.000,83.000,72.000,83.000,96.000,121.000]}}}
862f4e12 {"at":"2027-01-01T00:00:00Z","event":{"exposure":{"step":8,"revision":4,"layer":4,"material":"L","nm_per_second":1.0,"seconds":200,"limit":111.95}}}
f0ab5794 {"at":"2027-01-01T00:00:00Z","event":{"reading":{"step":8,"growth":111.95}}}
c0af4308 {"at":"2027-01-01T00:00:00Z","event":{"finished":{"layer":4,"thickness":{"low":111.95,"high":124.05}}}}
15a0efa2 {"at":"2027-01-01T00:00:00Z","event":{"exposure":{"step":9,"revision":4,"layer":5,"material":"H","nm_per_second":1.0,"seconds":13,"limit":39.0}}}
23658e16 {"at":"2027-01-08T18:31:34.338527Z","event":{"interrupted":{"layer":5,"thickness":{"low":0.000,"high":14.300}}}}
b9d0b543 {"at":"2027-01-08T18:31:34.344819Z","event":{"rescue":{"revision":5,"remaining":[45.587,128.836,110.391,104.087,67.374,90.988,60.131,96.916,78.720,71.742,71.045,86.658,99.091]}}}
b0c8acff {"at":"2027-01-01T00:00:00Z","event":{"exposure":{"step":10,"revision":5,"layer":5,"material":"H","nm_per_second":1.0,"seconds":200,"limit":45.587}}}
c8c72ab4 {"at":"2027-01-01T00:00:00Z","event":{"reading":{"step":10,"growth":45.587}}}
0889744f {"at":"2027-01-01T00:00:00Z","event":{"finished":{"layer":5,"thickness":{"low":45.587,"high":59.887}}}}
8013e7b1 {"at":"2027-01-01T00:00:00Z","event":{"exposure":{"step":11,"revision":5,"layer":6,"material":"L","nm_per_second":1.0,"seconds":13,"limit":128.836}}}
d083cf39 {"at":"2027-01-08T18:31:34.447733Z","event":{"interrupted":{"layer":6,"thickness":{"low":0.000,"high":14.300}}}}
4b0fc9fd {"at":"2027-01-08T18:31:34.452890Z","event":{"rescue":{"revision":6,"remaining":[125.162,110.918,103.478,75.108,85.857,62.728,93.797,75.372,73.284,71.362,87.026,91.201]}}}
5fc92d82 {"at":"2027-01-01T00:00:00Z","event":{"exposure":{"step":12,"revision":6,"layer":6,"material":"L","nm_per_second":1.0,"seconds":200,"limit":125.162}}}
cbe0a136 {"at":"2027-01-01T00:00:00Z","event":{"reading":{"step":12,"growth":125.162}}}
6e23c445 {"at":"2027-01-01T00:00:00Z","event":{"finished":{"layer":6,"thickness":{"low":125.162,"high":139.462}}}}
f3a1c4b4 {"at":"2027-01-01T00:00:00Z","event":{"exposure":{"step":13,"revision":6,"layer":7,"material":"H","nm_per_second":1.0,"seconds":200,"limit":110.918}}}
6275e165 {"at":"2027-01-01T00:00:00Z","event":{"reading":{"step":13,"growth":110.918}}}
e733bc65 {"at":"2027-01-01T00:00:00Z","event":{"finished":{"layer":7,"thickness":{"low":110.918,"high":110.918}}}}
2e14fefc {"at":"2027-01-01T00:00:00Z","event":{"exposure":{"step":14,"revision":6,"layer":8,"material":"L","nm_per_second":1.0,"seconds":200,"limit":103.478}}}
152be4f7 {"at":"2027-01-01T00:00:00Z","event":{"reading":{"step":14,"growth":103.478}}}
b71007d0 {"at":"2027-01-01T00:00:00Z","event":{"finished":{"layer":8,"thickness":{"low":103.478,"high":103.478}}}}
0ee4749f {"at":"2027-01-01T00:00:00Z","event":{"exposure":{"step":15,"revision":6,"layer":9,"material":"H","nm_per_second":1.0,"seconds":200,"limit":75.108}}}
ffa932a2 {"at":"2027-01-01T00:00:00Z","event":{"reading":{"step":15,"growth":75.108}}}
575aea6c {"at":"2027-01-01T00:00:00Z","event":{"finished":{"layer":9,"thickness":{"low":75.108,"high":75.108}}}}
6140ad61 {"at":"2027-01-01T00:00:00Z","event":{"exposure":{"step":16,"revision":6,"layer":10,"material":"L","nm_per_second":1.0,"seconds":200,"limit":85.857}}}
63e3dada {"at":"2027-01-01T00:00:00Z","event":{"reading":{"step":16,"growth":85.857}}}
df94ea32 {"at":"2027-01-01T00:00:00Z","event":{"finished":{"layer":10,"thickness":{"low":85.857,"high":85.857}}}}
be15f6fb {"at":"2027-01-01T00:00:00Z","event":{"exposure":{"step":17,"revision":6,"layer":11,"material":"H","nm_per_second":1.0,"seconds":200,"limit":62.728}}}
d38f1a78 {"at":"2027-01-01T00:00:00Z","event":{"reading":{"step":17,"growth":62.728}}}
5ab9623d {"at":"2027-01-01T00:00:00Z","event":{"finished":{"layer":11,"thickness":{"low":62.728,"high":62.728}}}}
80280253 {"at":"2027-01-01T00:00:00Z","event":{"exposure":{"step":18,"revision":6,"layer":12,"material":"L","nm_per_second":1.0,"seconds":200,"limit":93.797}}}
80f3e9b0 {"at":"2027-01-01T00:00:00Z","event":{"reading":{"step":18,"growth":93.797}}}
af3eb69b {"at":"2027-01-01T00:00:00Z","event":{"finished":{"layer":12,"thickness":{"low":93.797,"high":93.797}}}}
0755c296 {"at":"2027-01-01T00:00:00Z","event":{"exposure":{"step":19,"revision":6,"layer":13,"material":"H","nm_per_second":1.0,"seconds":200,"limit":75.372}}}
df33a140 {"at":"2027-01-01T00:00:00Z","event":{"reading":{"step":19,"growth":75.372}}}
1b9cec4f {"at":"2027-01-01T00:00:00Z","event":{"finished":{"layer":13,"thickness":{"low":75.372,"high":75.372}}}}
4b581138 {"at":"2027-01-01T00:00:00Z","event":{"exposure":{"step":20,"revision":6,"layer":14,"material":"L","nm_per_second":1.0,"seconds":200,"limit":73.284}}}
e9dda091 {"at":"2027-01-01T00:00:00Z","event":{"reading":{"step":20,"growth":73.284}}}
8c825376 {"at":"2027-01-01T00:00:00Z","event":{"finished":{"layer":14,"thickness":{"low":73.284,"high":73.284}}}}
16e3e82d {"at":"2027-01-01T00:00:00Z","event":{"exposure":{"step":21,"revision":6,"layer":15,"material":"H","nm_per_second":1.0,"seconds":200,"limit":71.362}}}
86a673f6 {"at":"2027-01-01T00:00:00Z","event":{"reading":{"step":21,"growth":71.362}}}
4d9923ca {"at":"2027-01-01T00:00:00Z","event":{"finished":{"layer":15,"thickness":{"low":71.362,"high":71.362}}}}
d455a0b4 {"at":"2027-01-01T00:00:00Z","event":{"exposure":{"step":22,"revision":6,"layer":16,"material":"L","nm_per_second":1.0,"seconds":200,"limit":87.026}}}
08337f69 {"at":"2027-01-01T00:00:00Z","event":{"reading":{"step":22,"growth":87.026}}}
11224b97 {"at":"2027-01-01T00:00:00Z","event":{"finished":{"layer":16,"thickness":{"low":87.026,"high":87.026}}}}
5b1840d9 {"at":"2027-01-01T00:00:00Z","event":{"exposure":{"step":23,"revision":6,"layer":17,"material":"H","nm_per_second":1.0,"seconds":200,"limit":91.201}}}
c0558385 {"at":"2027-01-01T00:00:00Z","event":{"reading":{"step":23,"growth":91.201}}}
42c1a739 {"at":"2027-01-01T00:00:00Z","event":{"finished":{"layer":17,"thickness":{"low":91.201,"high":91.201}}}}
