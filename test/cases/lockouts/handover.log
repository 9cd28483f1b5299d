2027-01-08 12:00:00.000 Mill.A               ON  STATUS
2027-01-08 12:00:00.000 Mill.B               OFF STATUS
2027-01-08 13:59:49.300 Mill.A               OFF GOOD
2027-01-08 13:59:49.340 Mill.B               ON  GOOD
2027-01-08 13:59:49.800 Mill.B               OFF GOOD
2027-01-08 13:59:49.840 Mill.A               ON  GOOD
2027-01-08 13:59:50.000 Mill.A               OFF GOOD
2027-01-08 13:59:50.040 Mill.B               ON  GOOD
2027-01-08 12:00:00.000 Harbor.A             ON  STATUS
2027-01-08 12:00:00.000 Harbor.B             OFF STATUS
2027-01-08 13:59:29.500 Harbor.A             OFF GOOD
2027-01-08 13:59:29.540 Harbor.B             ON  GOOD
2027-01-08 13:59:30.000 Harbor.B             OFF GOOD
2027-01-08 13:59:30.040 Harbor.A             ON  GOOD
2027-01-08 12:00:00.000 Quarry.A             ON  STATUS
2027-01-08 12:00:00.000 Quarry.B             OFF STATUS
2027-01-08 13:00:00.000 Quarry.A             OFF GOOD
2027-01-08 13:00:00.040 Quarry.B             ON  GOOD
2027-01-08 13:00:00.500 Quarry.B             OFF GOOD
2027-01-08 13:00:00.540 Quarry.A             ON  GOOD
2027-01-08 13:00:00.700 Quarry.A             OFF GOOD
2027-01-08 13:00:00.740 Quarry.B             ON  GOOD
2027-01-08 13:59:29.900 Quarry.CLOSE         ON  GOOD
2027-01-08 13:59:30.000 Quarry.B             OFF GOOD
2027-01-08 13:59:30.040 Quarry.A             ON  GOOD
