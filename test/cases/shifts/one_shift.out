START                    BREAKER  OUTCOME        SECONDS  OPENINGS  CLOSINGS  POSITION  LINES
2027-01-08 07:00:00.000  Harbor   reclosed         0.560         1         1  closed    19-22
2027-01-08 09:00:00.000  Mill     lockout          0.740         2         1  open      23-28
2027-01-08 09:20:00.000  Mill     planned_close    0.060         0         1  closed    29-31

LEFTOVER      COUNT  LINES
before_start     18  1-18
after_end         4  33-36
idle_command      1  32

BREAKER  START                    END                      KIND        SECONDS  DOUBT  OPENINGS
Harbor   2027-01-08 07:00:00.000  2027-01-08 07:00:00.560  momentary     0.560  0.000         1
Mill     2027-01-08 09:00:00.000  2027-01-08 09:20:00.060  sustained  1200.060  0.000         2

BREAKER  POSITION  MOMENTARY  SUSTAINED  UNKNOWN   SECONDS
Mill     closed            0          1        0  1200.060
Harbor   closed            1          0        0     0.000
