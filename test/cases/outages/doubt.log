2027-01-08 03:00:00.000 Mill.A               ON  STATUS
2027-01-08 03:00:00.000 Mill.B               OFF STATUS
2027-01-08 03:00:00.000 Harbor.A             ON  STATUS
2027-01-08 03:00:00.000 Harbor.B             OFF STATUS
2027-01-08 03:00:00.000 Quarry.A             ON  STATUS
2027-01-08 03:00:00.000 Quarry.B             OFF STATUS
2027-01-08 03:00:00.000 Ridge.A              ON  STATUS
2027-01-08 03:00:00.000 Ridge.B              OFF STATUS
2027-01-08 03:01:00.000 Mill.A               OFF GOOD
2027-01-08 03:01:00.040 Mill.B               ON  GOOD
2027-01-08 03:01:00.500 Mill.B               OFF GOOD
2027-01-08 03:01:00.560 Mill.A               ON  GOOD
2027-01-08 03:01:00.700 Mill.A               OFF GOOD
2027-01-08 03:01:00.740 Mill.B               ON  GOOD
2027-01-08 03:02:00.000 Harbor.A             OFF GOOD
2027-01-08 03:02:00.040 Harbor.B             ON  GOOD
2027-01-08 03:02:00.500 Harbor.B             OFF GOOD
2027-01-08 03:02:00.560 Harbor.A             ON  GOOD
2027-01-08 03:02:00.700 Harbor.A             OFF GOOD
2027-01-08 03:02:00.740 Harbor.B             ON  GOOD
2027-01-08 03:03:00.000 Quarry.A             OFF GOOD
2027-01-08 03:03:00.040 Quarry.B             ON  GOOD
2027-01-08 03:03:00.500 Quarry.B             OFF GOOD
2027-01-08 03:03:00.560 Quarry.A             ON  GOOD
2027-01-08 03:03:30.000 Quarry.A             ON  BAD
2027-01-08 03:03:30.000 Quarry.B             OFF BAD
2027-01-08 03:04:00.000 Ridge.A              OFF GOOD
2027-01-08 03:04:00.040 Ridge.B              ON  GOOD
2027-01-08 03:04:00.500 Ridge.B              OFF GOOD
2027-01-08 03:04:00.700 Ridge.A              ON  GOOD
2027-01-08 03:10:00.000 Mill.A               OFF BAD
2027-01-08 03:10:00.000 Mill.B               ON  BAD
2027-01-08 03:12:00.000 Mill.A               ON  STATUS
2027-01-08 03:12:00.000 Mill.B               OFF STATUS
2027-01-08 03:12:00.000 Quarry.A             ON  STATUS
2027-01-08 03:12:00.000 Quarry.B             OFF STATUS
2027-01-08 03:30:00.000 Harbor.A             ON  STATUS
2027-01-08 03:30:00.000 Harbor.B             OFF STATUS
