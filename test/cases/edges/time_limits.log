2027-01-08 12:00:00.000 Mill.A               ON  STATUS
2027-01-08 12:00:00.000 Mill.B               OFF STATUS
2027-01-08 13:00:00.000 Mill.A               OFF GOOD
2027-01-08 13:00:00.150 Mill.A               ON  GOOD
2027-01-08 13:01:00.000 Mill.A               OFF GOOD
2027-01-08 13:01:00.151 Mill.A               ON  GOOD
2027-01-08 12:00:00.000 Harbor.A             ON  STATUS
2027-01-08 12:00:00.000 Harbor.B             OFF STATUS
2027-01-08 12:59:59.800 Harbor.OPEN          ON  GOOD
2027-01-08 12:59:59.900 Harbor.CLOSE         ON  GOOD
2027-01-08 13:00:00.000 Harbor.A             OFF GOOD
2027-01-08 13:00:00.040 Harbor.B             ON  GOOD
2027-01-08 12:00:00.000 Quarry.A             ON  STATUS
2027-01-08 12:00:00.000 Quarry.B             OFF STATUS
2027-01-08 12:59:57.999 Quarry.OPEN          ON  GOOD
2027-01-08 13:00:00.000 Quarry.A             OFF GOOD
2027-01-08 13:00:00.040 Quarry.B             ON  GOOD
2027-01-08 12:00:00.000 Depot.A              ON  STATUS
2027-01-08 12:00:00.000 Depot.B              OFF STATUS
2027-01-08 12:59:58.000 Depot.OPEN           ON  GOOD
2027-01-08 13:00:00.000 Depot.A              OFF GOOD
2027-01-08 13:00:00.040 Depot.B              ON  GOOD
