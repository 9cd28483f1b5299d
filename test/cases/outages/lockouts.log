2027-01-08 03:00:00.000 Mill.A               ON  STATUS
2027-01-08 03:00:00.000 Mill.B               OFF STATUS
2027-01-08 03:00:00.000 Harbor.A             ON  STATUS
2027-01-08 03:00:00.000 Harbor.B             OFF STATUS
2027-01-08 03:00:00.000 Quarry.A             ON  STATUS
2027-01-08 03:00:00.000 Quarry.B             OFF STATUS
2027-01-08 03:01:00.000 Mill.A               OFF GOOD
2027-01-08 03:01:00.040 Mill.B               ON  GOOD
2027-01-08 03:01:00.500 Mill.B               OFF GOOD
2027-01-08 03:01:00.560 Mill.A               ON  GOOD
2027-01-08 03:02:00.000 Harbor.A             OFF GOOD
2027-01-08 03:02:00.040 Harbor.B             ON  GOOD
2027-01-08 03:02:00.500 Harbor.B             OFF GOOD
2027-01-08 03:02:00.560 Harbor.A             ON  GOOD
2027-01-08 03:02:00.700 Harbor.A             OFF GOOD
2027-01-08 03:02:00.740 Harbor.B             ON  GOOD
2027-01-08 03:19:59.900 Harbor.CLOSE         ON  GOOD
2027-01-08 03:20:00.000 Harbor.B             OFF GOOD
2027-01-08 03:20:00.060 Harbor.A             ON  GOOD
2027-01-08 03:20:00.150 Harbor.A             OFF GOOD
2027-01-08 03:20:00.190 Harbor.B             ON  GOOD
2027-01-08 03:20:00.200 Harbor.CLOSE         OFF GOOD
2027-01-08 03:30:00.000 Quarry.A             OFF GOOD
2027-01-08 03:30:00.040 Quarry.B             ON  GOOD
2027-01-08 03:30:00.500 Quarry.B             OFF GOOD
2027-01-08 03:30:00.560 Quarry.A             ON  GOOD
2027-01-08 03:30:00.700 Quarry.A             OFF GOOD
2027-01-08 03:30:00.740 Quarry.B             ON  GOOD
2027-01-08 03:49:59.900 Harbor.CLOSE         ON  GOOD
2027-01-08 03:50:00.000 Harbor.B             OFF GOOD
2027-01-08 03:50:00.060 Harbor.A             ON  GOOD
2027-01-08 03:50:00.200 Harbor.CLOSE         OFF GOOD
