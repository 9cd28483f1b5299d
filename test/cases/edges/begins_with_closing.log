2027-01-08 13:00:00.000 Mill.B               OFF GOOD
2027-01-08 13:00:00.040 Mill.A               ON  GOOD
2027-01-08 13:00:00.200 Mill.A               OFF GOOD
2027-01-08 13:00:00.240 Mill.B               ON  GOOD
