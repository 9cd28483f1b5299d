START                    BREAKER  OUTCOME  SECONDS  OPENINGS  CLOSINGS  POSITION  LINES
2027-01-08 13:00:00.000  Mill     unknown    5.000         0         0  closed    3-4,6-7
2027-01-08 13:00:00.000  Harbor   lockout    0.740         2         1  open      13-18
2027-01-08 13:00:01.000  Quarry   flicker    0.020         0         0  open      21-22
2027-01-08 13:00:03.000  Quarry   unknown    1.040         1         1  open      23-26

LEFTOVER        COUNT  LINES
repeat              1  11
first_status        6  1-2,8-9,19-20
unused_command      1  5
idle_command        2  10,12

BREAKER  START                    END                      KIND        SECONDS  DOUBT  OPENINGS
Mill     2027-01-08 13:00:00.000  2027-01-08 13:00:05.000  unknown       5.000  5.000         0
Harbor   2027-01-08 13:00:00.000  -                        sustained  3600.000  0.000         2
Quarry   2027-01-08 13:00:00.000  -                        sustained  3600.000  0.000         1

BREAKER  POSITION  MOMENTARY  SUSTAINED  UNKNOWN   SECONDS
Mill     closed            0          0        1     0.000
Harbor   open              0          1        0  3600.000
Quarry   open              0          1        0  3600.000
