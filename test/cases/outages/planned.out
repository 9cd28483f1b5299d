{"record":"episode","breaker":"Mill","start":"2027-01-08 03:01:00.000","end":"2027-01-08 03:01:00.040","seconds":0.040,"outcome":"planned_open","position":"open","openings":1,"closings":0,"lines":[5,7,9]}
{"record":"episode","breaker":"Harbor","start":"2027-01-08 03:01:00.000","end":"2027-01-08 03:01:00.040","seconds":0.040,"outcome":"planned_open","position":"open","openings":1,"closings":0,"lines":[6,8,10]}
{"record":"episode","breaker":"Mill","start":"2027-01-08 03:40:00.000","end":"2027-01-08 03:40:00.060","seconds":0.060,"outcome":"planned_close","position":"closed","openings":0,"closings":1,"lines":[13,14,15]}
{"record":"episode","breaker":"Mill","start":"2027-01-08 03:40:00.150","end":"2027-01-08 03:40:00.190","seconds":0.040,"outcome":"no_reclose","position":"open","openings":1,"closings":0,"lines":[16,17]}
{"record":"episode","breaker":"Harbor","start":"2027-01-08 03:42:00.000","end":"2027-01-08 03:42:00.060","seconds":0.060,"outcome":"planned_close","position":"closed","openings":0,"closings":1,"lines":[19,20,21]}
{"record":"leftover","line":1,"reason":"first_status"}
{"record":"leftover","line":2,"reason":"first_status"}
{"record":"leftover","line":3,"reason":"first_status"}
{"record":"leftover","line":4,"reason":"first_status"}
{"record":"leftover","line":11,"reason":"idle_command"}
{"record":"leftover","line":12,"reason":"idle_command"}
{"record":"leftover","line":18,"reason":"idle_command"}
{"record":"leftover","line":22,"reason":"idle_command"}
{"record":"outage","breaker":"Mill","start":"2027-01-08 03:01:00.000","end":"2027-01-08 03:40:00.060","kind":"planned","seconds":2340.060,"doubt":0.000,"openings":1}
{"record":"outage","breaker":"Harbor","start":"2027-01-08 03:01:00.000","end":"2027-01-08 03:42:00.060","kind":"planned","seconds":2460.060,"doubt":0.000,"openings":1}
{"record":"outage","breaker":"Mill","start":"2027-01-08 03:40:00.150","end":null,"kind":"unknown","seconds":129.850,"doubt":0.000,"openings":1}
{"record":"breaker","breaker":"Mill","position":"open","momentary":0,"sustained":0,"unknown":1,"seconds":0.000}
{"record":"breaker","breaker":"Harbor","position":"closed","momentary":0,"sustained":0,"unknown":0,"seconds":0.000}
