START                    BREAKER  OUTCOME   SECONDS  OPENINGS  CLOSINGS  POSITION  LINES
2027-01-08 13:00:00.000  Mill     reclosed    0.540         1         1  closed    3-6
2027-01-08 13:00:00.000  Harbor   unknown    30.250         1         1  closed    11-16
2027-01-08 13:00:30.000  Mill     unknown     0.249         0         0  closed    7-8

LEFTOVER      COUNT  LINES
first_status      4  1-2,9-10
