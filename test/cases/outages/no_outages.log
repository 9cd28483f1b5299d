2027-01-08 03:00:00.000 Mill.A               ON  STATUS
2027-01-08 03:00:00.000 Mill.B               OFF STATUS
2027-01-08 03:00:00.000 Harbor.A             ON  STATUS
2027-01-08 03:00:00.000 Harbor.B             OFF STATUS
2027-01-08 03:00:00.000 Quarry.A             ON  STATUS
2027-01-08 03:00:00.000 Quarry.B             OFF STATUS
2027-01-08 03:00:00.000 Ridge.A              ON  STATUS
2027-01-08 03:00:00.000 Ridge.B              OFF STATUS
2027-01-08 03:01:00.000 Mill.A               OFF GOOD
2027-01-08 03:01:00.100 Mill.A               ON  GOOD
2027-01-08 03:01:00.200 Mill.A               OFF GOOD
2027-01-08 03:01:00.300 Mill.A               ON  GOOD
2027-01-08 03:01:00.400 Mill.A               OFF GOOD
2027-01-08 03:01:00.500 Mill.A               ON  GOOD
2027-01-08 03:02:00.000 Harbor.A             ON  BAD
2027-01-08 03:02:00.000 Harbor.B             OFF BAD
2027-01-08 03:03:00.000 Quarry.A             OFF GOOD
2027-01-08 03:20:00.000 Harbor.A             ON  STATUS
2027-01-08 03:20:00.000 Harbor.B             OFF STATUS
2027-01-08 03:30:00.000 Ridge.A              OFF GOOD
link restored
