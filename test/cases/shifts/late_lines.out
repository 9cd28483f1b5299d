START                    BREAKER  OUTCOME   SECONDS  OPENINGS  CLOSINGS  POSITION  LINES
2027-01-08 08:00:00.000  Mill     reclosed    0.560         1         1  closed    7-10

LEFTOVER          COUNT  LINES
malformed             1  5
blank                 1  6
before_start          8  1-4,11-14
unlisted_contact      1  15
