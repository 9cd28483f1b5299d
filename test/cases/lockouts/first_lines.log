2027-01-08 13:00:00.000 Mill.A               OFF STATUS
2027-01-08 13:00:00.000 Mill.B               ON  STATUS
2027-01-08 13:00:00.300 Mill.B               OFF GOOD
2027-01-08 13:00:00.340 Mill.A               ON  GOOD
2027-01-08 13:00:00.500 Mill.A               OFF GOOD
2027-01-08 13:00:00.540 Mill.B               ON  GOOD
2027-01-08 13:00:00.000 Harbor.A             OFF STATUS
2027-01-08 13:00:00.000 Harbor.B             ON  STATUS
2027-01-08 13:00:20.000 Harbor.B             OFF GOOD
2027-01-08 13:00:20.040 Harbor.A             ON  GOOD
2027-01-08 13:00:00.000 Quarry.A             OFF STATUS
2027-01-08 13:00:00.000 Quarry.B             ON  STATUS
2027-01-08 13:00:20.001 Quarry.B             OFF GOOD
2027-01-08 13:00:20.041 Quarry.A             ON  GOOD
2027-01-08 13:00:00.000 Depot.A              OFF STATUS
2027-01-08 13:00:00.000 Depot.B              ON  STATUS
2027-01-08 13:00:00.200 Depot.CLOSE          ON  GOOD
2027-01-08 13:00:00.300 Depot.B              OFF GOOD
2027-01-08 13:00:00.340 Depot.A              ON  GOOD
