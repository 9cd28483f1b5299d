2027-01-08 03:00:00.000 CB1.52A              ON  STATUS
2027-01-08 03:00:00.000 CB1.52B              OFF STATUS
2027-01-08 03:00:00.000 CB2.52A              ON  STATUS
2027-01-08 03:00:00.000 CB2.52B              OFF STATUS
2027-01-08 03:00:00.000 CB3.52A              ON  STATUS
2027-01-08 03:00:00.000 CB3.52B              OFF STATUS
2027-01-08 03:14:07.120 CB1.52A              OFF GOOD
2027-01-08 03:14:07.158 CB1.52B              ON  GOOD
2027-01-08 03:14:07.660 CB1.52B              OFF GOOD
2027-01-08 03:14:07.721 CB1.52A              ON  GOOD
2027-01-08 03:15:30.004 CB2.52A              OFF GOOD
2027-01-08 03:15:30.045 CB2.52B              ON  GOOD
2027-01-08 03:15:30.550 CB2.52B              OFF GOOD
2027-01-08 03:15:30.611 CB2.52A              ON  GOOD
2027-01-08 03:15:30.690 CB2.52A              OFF GOOD
2027-01-08 03:15:30.731 CB2.52B              ON  GOOD
2027-01-08 03:15:41.200 CB3.52A              OFF GOOD
2027-01-08 03:15:41.230 CB3.52A              ON  GOOD
2027-01-08 03:15:41.410 CB3.52A              OFF GOOD
2027-01-08 03:15:41.425 CB3.52A              ON  GOOD
2027-01-08 03:15:41.800 CB3.52A              OFF GOOD
2027-01-08 03:15:41.860 CB3.52A              ON  GOOD
2027-01-08 03:15:45.740 CB2.52B              OFF GOOD
2027-01-08 03:15:45.802 CB2.52A              ON  GOOD
2027-01-08 03:15:45.880 CB2.52A              OFF GOOD
2027-01-08 03:15:45.921 CB2.52B              ON  GOOD
2027-01-08 03:20:00.000 CB1.52A              ON  STATUS
2027-01-08 03:20:00.000 CB1.52B              OFF STATUS
2027-01-08 03:20:00.000 CB2.52A              OFF STATUS
2027-01-08 03:20:00.000 CB2.52B              ON  STATUS
2027-01-08 03:20:00.000 CB3.52A              ON  STATUS
2027-01-08 03:20:00.000 CB3.52B              OFF STATUS
2027-01-08 03:31:12.500 CB3.52A              OFF GOOD
2027-01-08 04:02:10.000 CB2.CLOSE            ON  GOOD
2027-01-08 04:02:10.180 CB2.52B              OFF GOOD
2027-01-08 04:02:10.243 CB2.52A              ON  GOOD
2027-01-08 04:02:10.500 CB2.CLOSE            OFF GOOD
2027-01-08 04:05:00.000 YARD.DOOR            ON  GOOD
