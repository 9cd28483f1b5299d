2027-01-08 12:00:00.000 Mill.A               ON  STATUS
2027-01-08 12:00:00.000 Mill.B               OFF STATUS
2027-01-08 13:00:00.000 Mill.A               OFF GOOD
2027-01-08 13:00:00.040 Mill.B               ON  GOOD
2027-01-08 13:00:00.500 Mill.B               OFF GOOD
2027-01-08 13:00:00.540 Mill.A               ON  GOOD
2027-01-08 13:00:50.000 Mill.A               OFF GOOD
2027-01-08 13:00:50.002 Mill.A               ON  GOOD
2027-01-08 13:00:50.006 Mill.B               ON  GOOD
2027-01-08 13:00:50.008 Mill.B               OFF GOOD
2027-01-08 13:00:50.014 Mill.A               OFF GOOD
2027-01-08 13:00:50.016 Mill.A               ON  GOOD
2027-01-08 12:00:00.000 Harbor.A             ON  STATUS
2027-01-08 12:00:00.000 Harbor.B             OFF STATUS
2027-01-08 13:00:00.000 Harbor.A             OFF GOOD
2027-01-08 13:00:00.040 Harbor.B             ON  GOOD
2027-01-08 13:00:00.500 Harbor.B             OFF GOOD
2027-01-08 13:00:00.540 Harbor.A             ON  GOOD
2027-01-08 13:00:00.700 Harbor.A             OFF GOOD
2027-01-08 13:00:00.740 Harbor.B             ON  GOOD
2027-01-08 13:00:05.700 Harbor.B             OFF GOOD
2027-01-08 13:00:05.702 Harbor.B             ON  GOOD
2027-01-08 13:00:05.706 Harbor.A             ON  GOOD
2027-01-08 13:00:05.708 Harbor.A             OFF GOOD
2027-01-08 13:00:05.714 Harbor.B             OFF GOOD
2027-01-08 13:00:05.716 Harbor.B             ON  GOOD
2027-01-08 12:00:00.000 Quarry.A             ON  STATUS
2027-01-08 12:00:00.000 Quarry.B             OFF STATUS
2027-01-08 12:59:59.700 Quarry.OPEN          ON  GOOD
2027-01-08 12:59:59.800 Quarry.A             OFF GOOD
2027-01-08 12:59:59.802 Quarry.A             ON  GOOD
2027-01-08 12:59:59.806 Quarry.B             ON  GOOD
2027-01-08 12:59:59.808 Quarry.B             OFF GOOD
2027-01-08 12:59:59.814 Quarry.A             OFF GOOD
2027-01-08 12:59:59.816 Quarry.A             ON  GOOD
2027-01-08 13:00:00.000 Quarry.A             OFF GOOD
2027-01-08 13:00:00.040 Quarry.B             ON  GOOD
