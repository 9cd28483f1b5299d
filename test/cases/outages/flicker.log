2027-01-08 03:00:00.000 Mill.A               ON  STATUS
2027-01-08 03:00:00.000 Mill.B               OFF STATUS
2027-01-08 03:00:00.000 Harbor.A             ON  STATUS
2027-01-08 03:00:00.000 Harbor.B             OFF STATUS
2027-01-08 03:01:00.000 Mill.A               OFF GOOD
2027-01-08 03:01:00.040 Mill.B               ON  GOOD
2027-01-08 03:01:00.500 Mill.B               OFF GOOD
2027-01-08 03:01:00.560 Mill.A               ON  GOOD
2027-01-08 03:01:30.000 Mill.A               OFF GOOD
2027-01-08 03:01:30.900 Mill.A               ON  GOOD
2027-01-08 03:02:00.000 Harbor.A             OFF GOOD
2027-01-08 03:02:00.040 Harbor.B             ON  GOOD
2027-01-08 03:02:00.500 Harbor.B             OFF GOOD
2027-01-08 03:02:00.560 Harbor.A             ON  GOOD
2027-01-08 03:02:00.700 Harbor.A             OFF GOOD
2027-01-08 03:02:00.740 Harbor.B             ON  GOOD
2027-01-08 03:05:00.000 Mill.A               ON  STATUS
2027-01-08 03:05:00.000 Mill.B               OFF STATUS
2027-01-08 03:05:00.000 Harbor.A             OFF STATUS
2027-01-08 03:05:00.000 Harbor.B             ON  STATUS
2027-01-08 03:09:00.000 Harbor.A             OFF BAD
2027-01-08 03:09:00.000 Harbor.B             ON  BAD
