START                    BREAKER  OUTCOME       SECONDS  OPENINGS  CLOSINGS  POSITION  LINES
2027-01-08 13:00:00.000  Mill     flicker         0.150         0         0  closed    3-4
2027-01-08 13:00:00.000  Harbor   no_reclose      0.040         1         0  open      11-12
2027-01-08 13:00:00.000  Quarry   no_reclose      0.040         1         0  open      16-17
2027-01-08 13:00:00.000  Depot    planned_open    0.040         1         0  open      20-22
2027-01-08 13:01:00.000  Mill     unknown         0.151         0         0  closed    5-6

LEFTOVER        COUNT  LINES
first_status        8  1-2,7-8,13-14,18-19
unused_command      3  9-10,15
