2027-01-08 12:00:00.000 Mill.A               ON  STATUS
2027-01-08 12:00:00.000 Mill.B               OFF STATUS
2027-01-08 13:58:59.460 Mill.A               OFF GOOD
2027-01-08 13:58:59.500 Mill.B               ON  GOOD
2027-01-08 13:58:59.960 Mill.B               OFF GOOD
2027-01-08 13:59:00.000 Mill.A               ON  GOOD
2027-01-08 12:00:00.000 Harbor.A             ON  STATUS
2027-01-08 12:00:00.000 Harbor.B             OFF STATUS
2027-01-08 13:58:59.461 Harbor.A             OFF GOOD
2027-01-08 13:58:59.501 Harbor.B             ON  GOOD
2027-01-08 13:58:59.961 Harbor.B             OFF GOOD
2027-01-08 13:59:00.001 Harbor.A             ON  GOOD
2027-01-08 12:00:00.000 Quarry.A             ON  STATUS
2027-01-08 12:00:00.000 Quarry.B             OFF STATUS
2027-01-08 13:59:55.000 Quarry.A             OFF GOOD
2027-01-08 13:59:55.040 Quarry.B             ON  GOOD
2027-01-08 14:00:04.900 Quarry.CLOSE         ON  GOOD
2027-01-08 14:00:05.000 Quarry.B             OFF GOOD
2027-01-08 14:00:05.040 Quarry.A             ON  GOOD
2027-01-08 12:00:00.000 Depot.A              ON  STATUS
2027-01-08 12:00:00.000 Depot.B              OFF STATUS
2027-01-08 13:59:55.000 Depot.A              OFF GOOD
2027-01-08 13:59:55.040 Depot.B              ON  GOOD
2027-01-08 13:59:57.900 Depot.CLOSE          ON  GOOD
2027-01-08 13:59:58.000 Depot.B              OFF GOOD
2027-01-08 13:59:58.040 Depot.A              ON  GOOD
