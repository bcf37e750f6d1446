433418fe {"run":"6940485f70043fa1df2ff2f1dfdab903","at":"2027-01-08T18:33:54.152904Z","recipe":{"glass_index":1.52,"materials":{"TiO2":{"index":2.35,"nm_per_second":0.300},"SiO2":{"index":1.46,"nm_per_second":0.800},"MgF2":{"index":1.38,"nm_per_second":1.000}},"layers":[{"material":"TiO2","nm":13.700},{"material":"SiO2","nm":39.100},{"material":"TiO2","nm":49.100},{"material":"SiO2","nm":21.100},{"material":"TiO2","nm":35.500},{"material":"MgF2","nm":104.700}],"tolerance":[{"from_nm":420,"to_nm":680,"step_nm":20,"min_percent":0,"max_percent":0.15}],"readings":{"shortest_seconds":1,"longest_seconds":300}}}
ba9b0b14 {"at":"2027-01-01T00:00:00Z","event":{"exposure":{"step":1,"revision":0,"layer":1,"material":"TiO2","nm_per_second":0.3,"seconds":1,"limit":13.7}}}
9da1a996 {"at":"2027-01-01T00:00:00Z","event":{"interrupted":{"layer":1,"thickness":{"low":0,"high":0.33}}}}
f88aac44 {"at":"2027-01-01T00:00:00Z","event":{"rescue":{"revision":1,"remaining":[30,39.1,49.1,21.1,35.5,104.7]}}}
