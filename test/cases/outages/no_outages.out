START                    BREAKER  OUTCOME      SECONDS  OPENINGS  CLOSINGS  POSITION  LINES
2027-01-08 03:01:00.000  Mill     chatter        0.500         0         0  closed    9-14
2027-01-08 03:02:00.000  Harbor   unknown     1080.000         0         0  closed    15-16,18-19
2027-01-08 03:03:00.000  Quarry   unknown     1620.000         0         0  unknown   17
2027-01-08 03:30:00.000  Ridge    unfinished     0.000         0         0  moving    20

LEFTOVER      COUNT  LINES
malformed         1  21
first_status      8  1-8

No outages.

BREAKER  POSITION  MOMENTARY  SUSTAINED  UNKNOWN  SECONDS
Mill     closed            0          0        0    0.000
Harbor   closed            0          0        0    0.000
Quarry   unknown           0          0        0    0.000
Ridge    moving            0          0        0    0.000
Spare    unknown           0          0        0    0.000
