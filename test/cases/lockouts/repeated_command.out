START                    BREAKER  OUTCOME       SECONDS  OPENINGS  CLOSINGS  POSITION  LINES
2027-01-08 13:00:00.000  Mill     lockout         0.740         2         1  open      5-10
2027-01-08 13:00:00.000  Harbor   lockout         0.740         2         1  open      16-21
2027-01-08 13:00:00.000  Quarry   planned_open    0.040         1         0  open      26-28
2027-01-08 13:00:00.000  Depot    planned_open    0.040         1         0  open      32-34

LEFTOVER      COUNT  LINES
first_status      8  1-2,11-12,22-23,29-30
idle_command      8  3-4,13-15,24-25,31

BREAKER  START                    END  KIND        SECONDS  DOUBT  OPENINGS
Mill     2027-01-08 13:00:00.000  -    sustained  3600.000  0.000         2
Harbor   2027-01-08 13:00:00.000  -    sustained  3600.000  0.000         2
Quarry   2027-01-08 13:00:00.000  -    planned    3600.000  0.000         1
Depot    2027-01-08 13:00:00.000  -    planned    3600.000  0.000         1

BREAKER  POSITION  MOMENTARY  SUSTAINED  UNKNOWN   SECONDS
Mill     open              0          1        0  3600.000
Harbor   open              0          1        0  3600.000
Quarry   open              0          0        0     0.000
Depot    open              0          0        0     0.000
