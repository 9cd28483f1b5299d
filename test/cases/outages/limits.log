2027-01-08 03:00:00.000 Mill.A               ON  STATUS
2027-01-08 03:00:00.000 Mill.B               OFF STATUS
2027-01-08 03:00:00.000 Harbor.A             ON  STATUS
2027-01-08 03:00:00.000 Harbor.B             OFF STATUS
2027-01-08 03:00:00.000 Quarry.A             ON  STATUS
2027-01-08 03:00:00.000 Quarry.B             OFF STATUS
2027-01-08 03:00:00.000 Ridge.A              ON  STATUS
2027-01-08 03:00:00.000 Ridge.B              OFF STATUS
2027-01-08 03:01:00.000 Mill.A               OFF GOOD
2027-01-08 03:01:00.000 Harbor.A             OFF GOOD
2027-01-08 03:01:00.000 Quarry.A             OFF GOOD
2027-01-08 03:01:00.000 Ridge.A              OFF GOOD
2027-01-08 03:01:00.040 Mill.B               ON  GOOD
2027-01-08 03:01:00.040 Harbor.B             ON  GOOD
2027-01-08 03:01:00.040 Quarry.B             ON  GOOD
2027-01-08 03:01:00.040 Ridge.B              ON  GOOD
2027-01-08 03:01:00.500 Quarry.B             OFF GOOD
2027-01-08 03:01:00.500 Ridge.B              OFF GOOD
2027-01-08 03:01:00.560 Quarry.A             ON  GOOD
2027-01-08 03:01:00.560 Ridge.A              ON  GOOD
2027-01-08 03:01:09.940 Mill.B               OFF GOOD
2027-01-08 03:01:09.941 Harbor.B             OFF GOOD
2027-01-08 03:01:10.000 Mill.A               ON  GOOD
2027-01-08 03:01:10.001 Harbor.A             ON  GOOD
2027-01-08 03:02:00.560 Quarry.A             OFF GOOD
2027-01-08 03:02:00.561 Ridge.A              OFF GOOD
2027-01-08 03:02:00.600 Quarry.B             ON  GOOD
2027-01-08 03:02:00.601 Ridge.B              ON  GOOD
2027-01-08 03:02:01.000 Quarry.B             OFF GOOD
2027-01-08 03:02:01.000 Ridge.B              OFF GOOD
2027-01-08 03:02:01.060 Quarry.A             ON  GOOD
2027-01-08 03:02:01.060 Ridge.A              ON  GOOD
