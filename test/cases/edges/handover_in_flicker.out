START                    BREAKER  OUTCOME  SECONDS  OPENINGS  CLOSINGS  POSITION  LINES
2027-01-08 13:59:49.300  Harbor   lockout    0.740         2         1  open      -
2027-01-08 13:59:59.700  Mill     unknown    0.600         0         0  open      10
2027-01-08 13:59:59.970  Harbor   flicker    0.060         0         0  open      20

LEFTOVER      COUNT  LINES
before_start     18  1-9,11-19

BREAKER  START                    END  KIND         SECONDS  DOUBT  OPENINGS
Mill     2027-01-08 13:59:49.300  -    sustained  28810.700  0.000         2
Harbor   2027-01-08 13:59:49.300  -    sustained  28810.700  0.000         2

BREAKER  POSITION  MOMENTARY  SUSTAINED  UNKNOWN    SECONDS
Mill     open              0          1        0  28810.700
Harbor   open              0          1        0  28810.700
