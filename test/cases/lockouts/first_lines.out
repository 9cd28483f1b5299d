START                    BREAKER  OUTCOME        SECONDS  OPENINGS  CLOSINGS  POSITION  LINES
2027-01-08 13:00:00.300  Mill     unknown          0.240         1         1  open      3-6
2027-01-08 13:00:00.300  Depot    planned_close    0.040         0         1  closed    17-19
2027-01-08 13:00:20.000  Harbor   unknown          0.040         0         1  closed    9-10
2027-01-08 13:00:20.001  Quarry   closed           0.040         0         1  closed    13-14

LEFTOVER      COUNT  LINES
first_status      8  1-2,7-8,11-12,15-16

BREAKER  START                    END                      KIND        SECONDS  DOUBT  OPENINGS
Mill     2027-01-08 13:00:00.000  -                        sustained  3600.000  0.000         1
Harbor   2027-01-08 13:00:00.000  2027-01-08 13:00:20.040  unknown      20.040  0.000         0
Quarry   2027-01-08 13:00:00.000  2027-01-08 13:00:20.041  unknown      20.041  0.000         0
Depot    2027-01-08 13:00:00.000  2027-01-08 13:00:00.340  unknown       0.340  0.000         0

BREAKER  POSITION  MOMENTARY  SUSTAINED  UNKNOWN   SECONDS
Mill     open              0          1        0  3600.000
Harbor   closed            0          0        1     0.000
Quarry   closed            0          0        1     0.000
Depot    closed            0          0        1     0.000
