2027-01-08 12:00:00.000 Mill.A               ON  STATUS
2027-01-08 12:00:00.000 Mill.B               OFF STATUS
2027-01-08 13:00:00.000 Mill.A               OFF STATUS
2027-01-08 13:00:00.000 Mill.B               ON  STATUS
2027-01-08 13:00:04.900 Mill.CLOSE           ON  GOOD
2027-01-08 13:00:05.000 Mill.A               ON  STATUS
2027-01-08 13:00:05.000 Mill.B               OFF STATUS
2027-01-08 12:00:00.000 Harbor.A             ON  STATUS
2027-01-08 12:00:00.000 Harbor.B             OFF STATUS
2027-01-08 12:58:00.000 Harbor.OPEN          OFF BAD
2027-01-08 12:59:00.000 Harbor.OPEN          ON  BAD
2027-01-08 12:59:59.900 Harbor.OPEN          ON  GOOD
2027-01-08 13:00:00.000 Harbor.A             OFF GOOD
2027-01-08 13:00:00.040 Harbor.B             ON  GOOD
2027-01-08 13:00:00.500 Harbor.B             OFF GOOD
2027-01-08 13:00:00.540 Harbor.A             ON  GOOD
2027-01-08 13:00:00.700 Harbor.A             OFF GOOD
2027-01-08 13:00:00.740 Harbor.B             ON  GOOD
2027-01-08 13:00:00.000 Quarry.A             OFF STATUS
2027-01-08 13:00:00.000 Quarry.B             ON  STATUS
2027-01-08 13:00:01.000 Quarry.A             ON  GOOD
2027-01-08 13:00:01.020 Quarry.A             OFF GOOD
2027-01-08 13:00:03.000 Quarry.B             OFF GOOD
2027-01-08 13:00:03.040 Quarry.A             ON  GOOD
2027-01-08 13:00:04.000 Quarry.A             OFF GOOD
2027-01-08 13:00:04.040 Quarry.B             ON  GOOD
