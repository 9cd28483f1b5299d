START                    BREAKER  OUTCOME   SECONDS  OPENINGS  CLOSINGS  POSITION  LINES
2027-01-08 01:00:00.000  Mill     reclosed    0.560         1         1  closed    3-6

LEFTOVER      COUNT  LINES
first_status      2  1-2

BREAKER  START                    END                      KIND       SECONDS  DOUBT  OPENINGS
Mill     2027-01-08 01:00:00.000  2027-01-08 01:00:00.560  momentary    0.560  0.000         1

BREAKER  POSITION  MOMENTARY  SUSTAINED  UNKNOWN  SECONDS
Mill     closed            1          0        0    0.000
