2027-01-08 12:00:00.000 Mill.A               ON  STATUS
2027-01-08 12:00:00.000 Mill.B               OFF STATUS
2027-01-08 13:59:49.300 Mill.A               OFF GOOD
2027-01-08 13:59:49.340 Mill.B               ON  GOOD
2027-01-08 13:59:49.800 Mill.B               OFF GOOD
2027-01-08 13:59:49.840 Mill.A               ON  GOOD
2027-01-08 13:59:50.000 Mill.A               OFF GOOD
2027-01-08 13:59:50.040 Mill.B               ON  GOOD
2027-01-08 13:59:59.700 Mill.B               OFF GOOD
2027-01-08 14:00:00.300 Mill.B               ON  GOOD
2027-01-08 12:00:00.000 Harbor.A             ON  STATUS
2027-01-08 12:00:00.000 Harbor.B             OFF STATUS
2027-01-08 13:59:49.300 Harbor.A             OFF GOOD
2027-01-08 13:59:49.340 Harbor.B             ON  GOOD
2027-01-08 13:59:49.800 Harbor.B             OFF GOOD
2027-01-08 13:59:49.840 Harbor.A             ON  GOOD
2027-01-08 13:59:50.000 Harbor.A             OFF GOOD
2027-01-08 13:59:50.040 Harbor.B             ON  GOOD
2027-01-08 13:59:59.970 Harbor.B             OFF GOOD
2027-01-08 14:00:00.030 Harbor.B             ON  GOOD
