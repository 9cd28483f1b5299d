START                    BREAKER  OUTCOME   SECONDS  OPENINGS  CLOSINGS  POSITION  LINES
2027-01-08 03:01:00.000  Mill     reclosed   10.000         1         1  closed    9,13,21,23
2027-01-08 03:01:00.000  Harbor   reclosed   10.001         1         1  closed    10,14,22,24
2027-01-08 03:01:00.000  Quarry   reclosed   61.060         2         2  closed    11,15,17,19,25,27,29,31
2027-01-08 03:01:00.000  Ridge    reclosed    0.560         1         1  closed    12,16,18,20
2027-01-08 03:02:00.561  Ridge    reclosed    0.499         1         1  closed    26,28,30,32

LEFTOVER      COUNT  LINES
first_status      8  1-8

BREAKER  START                    END                      KIND       SECONDS  DOUBT  OPENINGS
Mill     2027-01-08 03:01:00.000  2027-01-08 03:01:10.000  momentary   10.000  0.000         1
Harbor   2027-01-08 03:01:00.000  2027-01-08 03:01:10.001  sustained   10.001  0.000         1
Quarry   2027-01-08 03:01:00.000  2027-01-08 03:02:01.060  sustained   61.060  0.000         2
Ridge    2027-01-08 03:01:00.000  2027-01-08 03:01:00.560  momentary    0.560  0.000         1
Ridge    2027-01-08 03:02:00.561  2027-01-08 03:02:01.060  momentary    0.499  0.000         1

BREAKER  POSITION  MOMENTARY  SUSTAINED  UNKNOWN  SECONDS
Mill     closed            1          0        0    0.000
Harbor   closed            0          1        0   10.001
Quarry   closed            0          1        0   61.060
Ridge    closed            2          0        0    0.000
