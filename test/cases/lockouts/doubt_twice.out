START                    BREAKER  OUTCOME        SECONDS  OPENINGS  CLOSINGS  POSITION  LINES
2027-01-08 13:00:00.000  Mill     unknown          0.740         1         0  open      3-10
2027-01-08 13:00:00.000  Harbor   unknown         20.000         0         0  closed    13-16
2027-01-08 13:00:00.000  Quarry   unseen_change    0.000         0         0  open      19-20
2027-01-08 13:00:20.001  Quarry   unseen_change    0.000         0         0  closed    21-22

LEFTOVER      COUNT  LINES
first_status      6  1-2,11-12,17-18
