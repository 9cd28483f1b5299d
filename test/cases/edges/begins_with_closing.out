START                    BREAKER  OUTCOME     SECONDS  OPENINGS  CLOSINGS  POSITION  LINES
2027-01-08 13:00:00.000  Mill     closed        0.040         0         1  closed    1-2
2027-01-08 13:00:00.200  Mill     no_reclose    0.040         1         0  open      3-4

No leftovers.
