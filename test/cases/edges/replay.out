{"record":"episode","breaker":"Mill","start":"2027-01-08 13:00:00.000","end":"2027-01-08 13:00:00.540","seconds":0.540,"outcome":"reclosed","position":"closed","openings":1,"closings":1,"lines":[1,2,3,4,5,6]}
{"record":"leftover","line":7,"reason":"repeat"}
{"record":"leftover","line":8,"reason":"repeat"}
{"record":"leftover","line":9,"reason":"repeat"}
{"record":"leftover","line":10,"reason":"repeat"}
{"record":"leftover","line":11,"reason":"repeat"}
{"record":"leftover","line":12,"reason":"repeat"}
