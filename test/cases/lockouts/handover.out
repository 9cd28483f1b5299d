START                    BREAKER  OUTCOME   SECONDS  OPENINGS  CLOSINGS  POSITION  LINES
2027-01-08 13:59:29.500  Harbor   reclosed    0.540         1         1  closed    -
2027-01-08 13:59:49.300  Mill     lockout     0.740         2         1  open      -

LEFTOVER      COUNT  LINES
before_start     25  1-25

BREAKER  START                    END                      KIND         SECONDS  DOUBT  OPENINGS
Quarry   2027-01-08 13:00:00.000  2027-01-08 13:59:30.040  sustained   3570.040  0.000         2
Harbor   2027-01-08 13:59:29.500  2027-01-08 13:59:30.040  momentary      0.540  0.000         1
Mill     2027-01-08 13:59:49.300  -                        sustained  28810.700  0.000         2

BREAKER  POSITION  MOMENTARY  SUSTAINED  UNKNOWN    SECONDS
Mill     open              0          1        0  28810.700
Harbor   closed            1          0        0      0.000
Quarry   closed            0          1        0   3570.040
