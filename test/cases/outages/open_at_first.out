{"record":"episode","breaker":"Harbor","start":"2027-01-08 03:01:00.000","end":"2027-01-08 03:01:00.060","seconds":0.060,"outcome":"closed","position":"closed","openings":0,"closings":1,"lines":[7,8]}
{"record":"episode","breaker":"Quarry","start":"2027-01-08 03:02:00.000","end":"2027-01-08 03:03:00.000","seconds":60.000,"outcome":"unseen_change","position":"open","openings":0,"closings":0,"lines":[9,10,11,12]}
{"record":"episode","breaker":"Quarry","start":"2027-01-08 03:04:00.000","end":"2027-01-08 03:04:00.060","seconds":0.060,"outcome":"closed","position":"closed","openings":0,"closings":1,"lines":[13,14]}
{"record":"episode","breaker":"Ridge","start":"2027-01-08 03:09:00.000","end":"2027-01-08 03:09:00.560","seconds":0.560,"outcome":"unfinished","position":"closed","openings":1,"closings":1,"lines":[15,16,17,18]}
{"record":"leftover","line":1,"reason":"first_status"}
{"record":"leftover","line":2,"reason":"first_status"}
{"record":"leftover","line":3,"reason":"first_status"}
{"record":"leftover","line":4,"reason":"first_status"}
{"record":"leftover","line":5,"reason":"first_status"}
{"record":"leftover","line":6,"reason":"first_status"}
{"record":"outage","breaker":"Mill","start":"2027-01-08 03:00:00.000","end":null,"kind":"sustained","seconds":600.000,"doubt":0.000,"openings":0}
{"record":"outage","breaker":"Harbor","start":"2027-01-08 03:01:00.000","end":"2027-01-08 03:01:00.060","kind":"unknown","seconds":0.060,"doubt":0.000,"openings":0}
{"record":"outage","breaker":"Quarry","start":"2027-01-08 03:02:00.000","end":"2027-01-08 03:04:00.060","kind":"unknown","seconds":120.060,"doubt":60.000,"openings":0}
{"record":"outage","breaker":"Ridge","start":"2027-01-08 03:09:00.000","end":null,"kind":"unknown","seconds":0.560,"doubt":0.000,"openings":1}
{"record":"breaker","breaker":"Mill","position":"open","momentary":0,"sustained":1,"unknown":0,"seconds":600.000}
{"record":"breaker","breaker":"Harbor","position":"closed","momentary":0,"sustained":0,"unknown":1,"seconds":0.000}
{"record":"breaker","breaker":"Quarry","position":"closed","momentary":0,"sustained":0,"unknown":1,"seconds":0.000}
{"record":"breaker","breaker":"Ridge","position":"closed","momentary":0,"sustained":0,"unknown":1,"seconds":0.000}
