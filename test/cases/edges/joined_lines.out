START                    BREAKER  OUTCOME   SECONDS  OPENINGS  CLOSINGS  POSITION  LINES
2027-01-08 13:00:00.000  Mill     reclosed    0.540         1         1  closed    3-6

LEFTOVER      COUNT  LINES
malformed         1  7
first_status      2  1-2
