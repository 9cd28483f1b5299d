START                    BREAKER  OUTCOME   SECONDS  OPENINGS  CLOSINGS  POSITION  LINES
2027-01-08 13:00:00.000  Mill     reclosed    0.540         1         1  closed    3-6
2027-01-08 13:00:00.000  Harbor   reclosed    0.540         1         1  closed    15-18
2027-01-08 13:00:00.000  Quarry   unknown    50.018         1         1  closed    27-36
2027-01-08 13:00:50.000  Mill     chatter     0.055         0         0  closed    7-12
2027-01-08 13:00:50.000  Harbor   chatter     0.018         0         0  closed    19-24

LEFTOVER      COUNT  LINES
first_status      6  1-2,13-14,25-26
