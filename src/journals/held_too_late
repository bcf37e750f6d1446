f3a50af1 {"run":"d353150fd50a8e441bc753e813715a15","at":"2027-01-08T18:33:54.159763Z","recipe":{"glass_index":1.52,"materials":{"TiO2":{"index":2.35,"nm_per_second":0.300},"SiO2":{"index":1.46,"nm_per_second":0.800},"MgF2":{"index":1.38,"nm_per_second":1.000}},"layers":[{"material":"TiO2","nm":13.700},{"material":"SiO2","nm":39.100},{"material":"TiO2","nm":49.100},{"material":"SiO2","nm":21.100},{"material":"TiO2","nm":35.500},{"material":"MgF2","nm":104.700}],"tolerance":[{"from_nm":420,"to_nm":680,"step_nm":20,"min_percent":0,"max_percent":0.15}],"readings":{"shortest_seconds":1,"longest_seconds":300}}}
f23aa87c {"at":"2027-01-01T00:00:00Z","event":{"exposure":{"step":1,"revision":0,"layer":1,"material":"TiO2","nm_per_second":0.3,"seconds":1,"limit":13.7}}}
eeb32365 {"at":"2027-01-01T00:00:00Z","event":{"interrupted":{"layer":1,"thickness":{"low":0,"high":0.33}}}}
a6d567f9 {"at":"2027-01-01T00:00:00Z","event":{"rescue":{"revision":1,"remaining":[30,39.1,49.1,21.1,35.5,104.7]}}}
ca0ba6d5 {"at":"2027-01-01T00:00:00Z","event":{"exposure":{"step":2,"revision":1,"layer":1,"material":"TiO2","nm_per_second":0.3,"seconds":300,"limit":30.0}}}
7eed59d8 {"at":"2027-01-01T00:00:00Z","event":{"reading":{"step":2,"growth":30.0}}}
55a32060 {"at":"2027-01-01T00:00:00Z","event":{"finished":{"layer":1,"thickness":{"low":30.0,"high":30.33}}}}
4070ed97 {"at":"2027-01-01T00:00:00Z","event":{"exposure":{"step":3,"revision":1,"layer":2,"material":"SiO2","nm_per_second":0.8,"seconds":300,"limit":39.1}}}
c75a7fad {"at":"2027-01-01T00:00:00Z","event":{"reading":{"step":3,"growth":39.1}}}
8d45dd68 {"at":"2027-01-01T00:00:00Z","event":{"finished":{"layer":2,"thickness":{"low":39.1,"high":39.1}}}}
907a6bef {"at":"2027-01-01T00:00:00Z","event":{"exposure":{"step":4,"revision":1,"layer":3,"material":"TiO2","nm_per_second":0.3,"seconds":300,"limit":49.1}}}
2e221e94 {"at":"2027-01-01T00:00:00Z","event":{"reading":{"step":4,"growth":49.1}}}
3514a7de {"at":"2027-01-01T00:00:00Z","event":{"finished":{"layer":3,"thickness":{"low":49.1,"high":49.1}}}}
67d3b4ce {"at":"2027-01-01T00:00:00Z","event":{"exposure":{"step":5,"revision":1,"layer":4,"material":"SiO2","nm_per_second":0.8,"seconds":300,"limit":21.1}}}
40089df3 {"at":"2027-01-01T00:00:00Z","event":{"reading":{"step":5,"growth":21.1}}}
6ba03fad {"at":"2027-01-01T00:00:00Z","event":{"finished":{"layer":4,"thickness":{"low":21.1,"high":21.1}}}}
ed494a77 {"at":"2027-01-01T00:00:00Z","event":{"exposure":{"step":6,"revision":1,"layer":5,"material":"TiO2","nm_per_second":0.3,"seconds":300,"limit":35.5}}}
23510d5a {"at":"2027-01-01T00:00:00Z","event":{"reading":{"step":6,"growth":35.5}}}
ec604310 {"at":"2027-01-01T00:00:00Z","event":{"finished":{"layer":5,"thickness":{"low":35.5,"high":35.5}}}}
