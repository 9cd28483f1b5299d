START                    BREAKER  OUTCOME          SECONDS  OPENINGS  CLOSINGS  POSITION  LINES
2027-01-08 03:31:12.500  Quarry   unknown        30527.500         0         0  unknown   -
2027-01-08 04:02:10.180  Harbor   planned_close      0.063         0         1  closed    34-36

LEFTOVER          COUNT  LINES
before_start         33  1-33
unlisted_contact      1  38
idle_command          1  37

BREAKER  START                    END                      KIND        SECONDS  DOUBT  OPENINGS
Harbor   2027-01-08 03:15:30.004  2027-01-08 04:02:10.243  sustained  2800.239  0.000         3

BREAKER    POSITION  MOMENTARY  SUSTAINED  UNKNOWN   SECONDS
Mill Road  closed            0          0        0     0.000
Harbor     closed            0          1        0  2800.239
Quarry     unknown           0          0        0     0.000
