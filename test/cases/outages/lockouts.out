START                    BREAKER  OUTCOME        SECONDS  OPENINGS  CLOSINGS  POSITION  LINES
2027-01-08 03:01:00.000  Mill     reclosed         0.560         1         1  closed    7-10
2027-01-08 03:02:00.000  Harbor   lockout          0.740         2         1  open      11-16
2027-01-08 03:20:00.000  Harbor   planned_close    0.060         0         1  closed    17-19
2027-01-08 03:20:00.150  Harbor   no_reclose       0.040         1         0  open      20-21
2027-01-08 03:30:00.000  Quarry   lockout          0.740         2         1  open      23-28
2027-01-08 03:50:00.000  Harbor   planned_close    0.060         0         1  closed    29-31

LEFTOVER      COUNT  LINES
first_status      6  1-6
idle_command      2  22,32

BREAKER  START                    END                      KIND        SECONDS  DOUBT  OPENINGS
Mill     2027-01-08 03:01:00.000  2027-01-08 03:01:00.560  momentary     0.560  0.000         1
Harbor   2027-01-08 03:02:00.000  2027-01-08 03:50:00.060  sustained  2880.060  0.000         3
Quarry   2027-01-08 03:30:00.000  -                        sustained  1800.000  0.000         2

BREAKER  POSITION  MOMENTARY  SUSTAINED  UNKNOWN   SECONDS
Mill     closed            1          0        0     0.000
Harbor   closed            0          1        0  2880.060
Quarry   open              0          1        0  1800.000
