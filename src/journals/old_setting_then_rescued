bc5b282e {"run":"70b66a2814e6f7eb4c4ad8a388d5c6e3","at":"2027-01-09T01:13:36.503544Z","recipe":{"glass_index":1.52,"materials":{"TiO2":{"index":2.35,"nm_per_second":0.300},"SiO2":{"index":1.46,"nm_per_second":0.800},"MgF2":{"index":1.38,"nm_per_second":1.000}},"layers":[{"material":"TiO2","nm":185.200},{"material":"SiO2","nm":94.200},{"material":"TiO2","nm":58.500},{"material":"MgF2","nm":99.600},{"material":"TiO2","nm":58.500},{"material":"SiO2","nm":94.200}],"tolerance":[{"from_nm":610,"to_nm":610,"step_nm":5,"min_percent":0,"max_percent":70.48},{"from_nm":590,"to_nm":590,"step_nm":5,"min_percent":72.38,"max_percent":72.5},{"from_nm":430,"to_nm":430,"step_nm":5,"min_percent":0,"max_percent":44.43},{"from_nm":580,"to_nm":580,"step_nm":5,"min_percent":0,"max_percent":73.04}],"readings":{"shortest_seconds":3,"longest_seconds":3}}}
3fd9afe0 {"at":"2027-01-01T00:00:00Z","event":{"exposure":{"step":1,"revision":0,"layer":1,"material":"TiO2","nm_per_second":0.3,"seconds":3600,"limit":185.2}}}
dc61f19f {"at":"2027-01-01T00:00:00Z","event":{"reading":{"step":1,"growth":185.2}}}
aa4d519e {"at":"2027-01-01T00:00:00Z","event":{"finished":{"layer":1,"thickness":{"low":185.2,"high":185.2}}}}
70d2797f {"at":"2027-01-01T00:00:00Z","event":{"exposure":{"step":2,"revision":0,"layer":2,"material":"SiO2","nm_per_second":0.8,"seconds":3600,"limit":94.2}}}
7f28475f {"at":"2027-01-01T00:00:00Z","event":{"reading":{"step":2,"growth":94.2}}}
05bdb17b {"at":"2027-01-01T00:00:00Z","event":{"finished":{"layer":2,"thickness":{"low":94.2,"high":94.2}}}}
68a7a611 {"at":"2027-01-01T00:00:00Z","event":{"exposure":{"step":3,"revision":0,"layer":3,"material":"TiO2","nm_per_second":0.3,"seconds":3600,"limit":58.5}}}
703ffb56 {"at":"2027-01-01T00:00:00Z","event":{"reading":{"step":3,"growth":58.5}}}
af1c00e0 {"at":"2027-01-01T00:00:00Z","event":{"finished":{"layer":3,"thickness":{"low":58.5,"high":58.5}}}}
af6cafc5 {"at":"2027-01-01T00:00:00Z","event":{"exposure":{"step":4,"revision":0,"layer":4,"material":"MgF2","nm_per_second":1.0,"seconds":3600,"limit":99.6}}}
2cc8f849 {"at":"2027-01-01T00:00:00Z","event":{"reading":{"step":4,"growth":99.6}}}
2c3324b1 {"at":"2027-01-01T00:00:00Z","event":{"finished":{"layer":4,"thickness":{"low":99.6,"high":99.6}}}}
a7ff8f85 {"at":"2027-01-01T00:00:00Z","event":{"exposure":{"step":5,"revision":0,"layer":5,"material":"TiO2","nm_per_second":0.3,"seconds":3,"limit":58.5}}}
cb49b71a {"at":"2027-01-09T01:13:36.543509Z","event":{"interrupted":{"layer":5,"thickness":{"low":0.000,"high":0.990}}}}
5a38dcca {"at":"2027-01-09T01:13:36.549585Z","event":{"strip":{"closest":[61.248,93.777]}}}
19d29244 {"at":"2027-01-09T01:22:47.720239Z","event":{"setting":{"revision":1,"layer":5,"nm":59.000}}}
066e954a {"at":"2027-01-09T01:22:47.722960Z","event":{"measurement":{"number":1,"layer":5,"thickness":{"low":0.200,"high":0.600}}}}
6dab49d6 {"at":"2027-01-09T01:22:47.726407Z","event":{"rescue":{"revision":2,"remaining":[58.600,94.200]}}}
