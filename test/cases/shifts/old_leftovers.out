START                    BREAKER  OUTCOME   SECONDS  OPENINGS  CLOSINGS  POSITION  LINES
2027-01-08 06:00:00.000  Mill     reclosed    0.560         1         1  closed    8-11

LEFTOVER          COUNT  LINES
before_start          6  1-6
unlisted_contact      1  7
