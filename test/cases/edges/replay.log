2027-01-08 13:00:00.500 Mill.B               OFF GOOD
2027-01-08 13:00:00.540 Mill.A               ON  GOOD
2027-01-08 13:00:00.000 Mill.A               OFF GOOD
2027-01-08 13:00:00.000 Mill.A               ON  GOOD
2027-01-08 13:00:00.000 Mill.A               OFF GOOD
2027-01-08 13:00:00.040 Mill.B               ON  GOOD
2027-01-08 13:00:00.000 Mill.A               OFF GOOD
2027-01-08 13:00:00.000 Mill.A               ON  GOOD
2027-01-08 13:00:00.000 Mill.A               OFF GOOD
2027-01-08 13:00:00.040 Mill.B               ON  GOOD
2027-01-08 13:00:00.500 Mill.B               OFF GOOD
2027-01-08 13:00:00.540 Mill.A               ON  GOOD
