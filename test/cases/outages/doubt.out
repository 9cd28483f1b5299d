START                    BREAKER  OUTCOME        SECONDS  OPENINGS  CLOSINGS  POSITION  LINES
2027-01-08 03:01:00.000  Mill     lockout          0.740         2         1  open      9-14
2027-01-08 03:02:00.000  Harbor   lockout          0.740         2         1  open      15-20
2027-01-08 03:03:00.000  Quarry   unknown        540.000         1         1  closed    21-26,35-36
2027-01-08 03:04:00.000  Ridge    unknown          0.700         1         1  closed    27-30
2027-01-08 03:10:00.000  Mill     unseen_change  120.000         0         0  closed    31-34
2027-01-08 03:30:00.000  Harbor   unseen_change    0.000         0         0  closed    37-38

LEFTOVER      COUNT  LINES
first_status      8  1-8

BREAKER  START                    END                      KIND        SECONDS     DOUBT  OPENINGS
Mill     2027-01-08 03:01:00.000  2027-01-08 03:12:00.000  sustained   660.000   120.000         2
Harbor   2027-01-08 03:02:00.000  2027-01-08 03:30:00.000  unknown    1680.000  1679.260         2
Quarry   2027-01-08 03:03:00.000  2027-01-08 03:12:00.000  unknown     540.000   539.440         1
Ridge    2027-01-08 03:04:00.000  2027-01-08 03:04:00.700  momentary     0.700     0.200         1

BREAKER  POSITION  MOMENTARY  SUSTAINED  UNKNOWN  SECONDS
Mill     closed            0          1        0  540.000
Harbor   closed            0          0        1    0.000
Quarry   closed            0          0        1    0.000
Ridge    closed            1          0        0    0.000
