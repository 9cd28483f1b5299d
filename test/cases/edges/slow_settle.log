2027-01-08 12:00:00.000 Mill.A               ON  STATUS
2027-01-08 12:00:00.000 Mill.B               OFF STATUS
2027-01-08 13:00:00.000 Mill.A               OFF GOOD
2027-01-08 13:00:00.040 Mill.B               ON  GOOD
2027-01-08 13:00:00.500 Mill.B               OFF GOOD
2027-01-08 13:00:00.540 Mill.A               ON  GOOD
2027-01-08 13:00:30.000 Mill.A               OFF GOOD
2027-01-08 13:00:30.249 Mill.A               ON  GOOD
2027-01-08 12:00:00.000 Harbor.A             ON  STATUS
2027-01-08 12:00:00.000 Harbor.B             OFF STATUS
2027-01-08 13:00:00.000 Harbor.A             OFF GOOD
2027-01-08 13:00:00.040 Harbor.B             ON  GOOD
2027-01-08 13:00:00.500 Harbor.B             OFF GOOD
2027-01-08 13:00:00.540 Harbor.A             ON  GOOD
2027-01-08 13:00:30.000 Harbor.A             OFF GOOD
2027-01-08 13:00:30.250 Harbor.A             ON  GOOD
