2027-01-08 12:00:00.000 Mill.A               ON  STATUS
2027-01-08 12:00:00.000 Mill.B               OFF STATUS
2027-01-08 12:59:00.000 Mill.OPEN            ON  BAD
2027-01-08 12:59:59.900 Mill.OPEN            ON  GOOD
2027-01-08 13:00:00.000 Mill.A               OFF GOOD
2027-01-08 13:00:00.040 Mill.B               ON  GOOD
2027-01-08 13:00:00.500 Mill.B               OFF GOOD
2027-01-08 13:00:00.540 Mill.A               ON  GOOD
2027-01-08 13:00:00.700 Mill.A               OFF GOOD
2027-01-08 13:00:00.740 Mill.B               ON  GOOD
2027-01-08 12:00:00.000 Harbor.A             ON  STATUS
2027-01-08 12:00:00.000 Harbor.B             OFF STATUS
2027-01-08 12:00:00.000 Harbor.OPEN          OFF STATUS
2027-01-08 12:59:00.000 Harbor.OPEN          ON  BAD
2027-01-08 12:59:59.900 Harbor.OPEN          ON  GOOD
2027-01-08 13:00:00.000 Harbor.A             OFF GOOD
2027-01-08 13:00:00.040 Harbor.B             ON  GOOD
2027-01-08 13:00:00.500 Harbor.B             OFF GOOD
2027-01-08 13:00:00.540 Harbor.A             ON  GOOD
2027-01-08 13:00:00.700 Harbor.A             OFF GOOD
2027-01-08 13:00:00.740 Harbor.B             ON  GOOD
2027-01-08 12:00:00.000 Quarry.A             ON  STATUS
2027-01-08 12:00:00.000 Quarry.B             OFF STATUS
2027-01-08 12:59:00.000 Quarry.OPEN          ON  BAD
2027-01-08 12:59:59.000 Quarry.OPEN          OFF STATUS
2027-01-08 12:59:59.900 Quarry.OPEN          ON  GOOD
2027-01-08 13:00:00.000 Quarry.A             OFF GOOD
2027-01-08 13:00:00.040 Quarry.B             ON  GOOD
2027-01-08 12:00:00.000 Depot.A              ON  STATUS
2027-01-08 12:00:00.000 Depot.B              OFF STATUS
2027-01-08 12:59:00.000 Depot.OPEN           OFF BAD
2027-01-08 12:59:59.900 Depot.OPEN           ON  GOOD
2027-01-08 13:00:00.000 Depot.A              OFF GOOD
2027-01-08 13:00:00.040 Depot.B              ON  GOOD
