START                    BREAKER  OUTCOME       SECONDS  OPENINGS  CLOSINGS  POSITION  LINES
2027-01-08 12:59:59.800  Quarry   chatter         0.016         0         0  closed    30-35
2027-01-08 13:00:00.000  Mill     reclosed        0.540         1         1  closed    3-6
2027-01-08 13:00:00.000  Harbor   lockout         0.740         2         1  open      15-20
2027-01-08 13:00:00.000  Quarry   planned_open    0.040         1         0  open      29,36-37
2027-01-08 13:00:05.700  Harbor   chatter         0.016         0         0  open      21-26
2027-01-08 13:00:50.000  Mill     chatter         0.016         0         0  closed    7-12

LEFTOVER      COUNT  LINES
first_status      6  1-2,13-14,27-28

BREAKER  START                    END                      KIND        SECONDS  DOUBT  OPENINGS
Mill     2027-01-08 13:00:00.000  2027-01-08 13:00:00.540  momentary     0.540  0.000         1
Harbor   2027-01-08 13:00:00.000  -                        sustained  3600.000  0.000         2
Quarry   2027-01-08 13:00:00.000  -                        planned    3600.000  0.000         1

BREAKER  POSITION  MOMENTARY  SUSTAINED  UNKNOWN   SECONDS
Mill     closed            1          0        0     0.000
Harbor   open              0          1        0  3600.000
Quarry   open              0          0        0     0.000
