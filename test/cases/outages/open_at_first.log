2027-01-08 03:00:00.000 Mill.A               OFF STATUS
2027-01-08 03:00:00.000 Mill.B               ON  STATUS
2027-01-08 03:00:00.000 Quarry.A             ON  STATUS
2027-01-08 03:00:00.000 Quarry.B             OFF STATUS
2027-01-08 03:00:00.000 Ridge.A              ON  STATUS
2027-01-08 03:00:00.000 Ridge.B              OFF STATUS
2027-01-08 03:01:00.000 Harbor.B             OFF GOOD
2027-01-08 03:01:00.060 Harbor.A             ON  GOOD
2027-01-08 03:02:00.000 Quarry.A             ON  BAD
2027-01-08 03:02:00.000 Quarry.B             OFF BAD
2027-01-08 03:03:00.000 Quarry.A             OFF STATUS
2027-01-08 03:03:00.000 Quarry.B             ON  STATUS
2027-01-08 03:04:00.000 Quarry.B             OFF GOOD
2027-01-08 03:04:00.060 Quarry.A             ON  GOOD
2027-01-08 03:09:00.000 Ridge.A              OFF GOOD
2027-01-08 03:09:00.040 Ridge.B              ON  GOOD
2027-01-08 03:09:00.500 Ridge.B              OFF GOOD
2027-01-08 03:09:00.560 Ridge.A              ON  GOOD
