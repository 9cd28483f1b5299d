{"record":"episode","breaker":"Mill","start":"2027-01-08 13:00:00.000","end":"2027-01-08 13:00:00.740","seconds":0.740,"outcome":"lockout","position":"open","openings":2,"closings":1,"lines":[13,14,15,16,17,18]}
{"record":"leftover","line":1,"reason":"before_start"}
{"record":"leftover","line":2,"reason":"before_start"}
{"record":"leftover","line":3,"reason":"before_start"}
{"record":"leftover","line":4,"reason":"before_start"}
{"record":"leftover","line":5,"reason":"before_start"}
{"record":"leftover","line":6,"reason":"before_start"}
{"record":"leftover","line":7,"reason":"before_start"}
{"record":"leftover","line":8,"reason":"before_start"}
{"record":"leftover","line":9,"reason":"before_start"}
{"record":"leftover","line":10,"reason":"before_start"}
{"record":"leftover","line":11,"reason":"before_start"}
{"record":"leftover","line":12,"reason":"before_start"}
{"record":"outage","breaker":"Mill","start":"2027-01-08 13:00:00.000","end":null,"kind":"sustained","seconds":3600.000,"doubt":0.000,"openings":2}
{"record":"breaker","breaker":"Mill","position":"open","momentary":0,"sustained":1,"unknown":0,"seconds":3600.000}
