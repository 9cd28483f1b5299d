START                    BREAKER  OUTCOME        SECONDS  OPENINGS  CLOSINGS  POSITION  LINES
2027-01-08 13:58:59.461  Harbor   reclosed         0.540         1         1  closed    -
2027-01-08 13:59:55.000  Quarry   interrupted      0.040         1         0  open      -
2027-01-08 14:00:05.000  Quarry   planned_close    0.040         0         1  closed    17-19

LEFTOVER      COUNT  LINES
before_start     23  1-16,20-26

BREAKER  START                    END                      KIND       SECONDS  DOUBT  OPENINGS
Harbor   2027-01-08 13:58:59.461  2027-01-08 13:59:00.001  momentary    0.540  0.000         1
Quarry   2027-01-08 13:59:55.000  2027-01-08 14:00:05.040  momentary   10.040  0.000         1
Depot    2027-01-08 13:59:55.000  2027-01-08 13:59:58.040  momentary    3.040  0.000         1

BREAKER  POSITION  MOMENTARY  SUSTAINED  UNKNOWN  SECONDS
Mill     closed            0          0        0    0.000
Harbor   closed            1          0        0    0.000
Quarry   closed            1          0        0    0.000
Depot    closed            1          0        0    0.000
