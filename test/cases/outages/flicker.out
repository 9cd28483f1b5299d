START                    BREAKER  OUTCOME   SECONDS  OPENINGS  CLOSINGS  POSITION  LINES
2027-01-08 03:01:00.000  Mill     reclosed    0.560         1         1  closed    5-8
2027-01-08 03:01:30.000  Mill     unknown     0.900         0         0  closed    9-10
2027-01-08 03:02:00.000  Harbor   lockout     0.740         2         1  open      11-16
2027-01-08 03:09:00.000  Harbor   unknown   660.000         0         0  unknown   21-22

LEFTOVER      COUNT  LINES
repeat            4  17-20
first_status      4  1-4

BREAKER  START                    END                      KIND        SECONDS    DOUBT  OPENINGS
Mill     2027-01-08 03:01:00.000  2027-01-08 03:01:00.560  momentary     0.560    0.000         1
Harbor   2027-01-08 03:02:00.000  -                        sustained  1080.000  660.000         2

BREAKER  POSITION  MOMENTARY  SUSTAINED  UNKNOWN  SECONDS
Mill     closed            1          0        0    0.000
Harbor   unknown           0          1        0  420.000
