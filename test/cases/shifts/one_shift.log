2027-01-08 00:00:00.000 Mill.A               ON  STATUS
2027-01-08 00:00:00.000 Mill.B               OFF STATUS
2027-01-08 00:00:00.000 Harbor.A             ON  STATUS
2027-01-08 00:00:00.000 Harbor.B             OFF STATUS
2027-01-08 02:00:00.000 Mill.A               OFF GOOD
2027-01-08 02:00:00.040 Mill.B               ON  GOOD
2027-01-08 02:00:00.500 Mill.B               OFF GOOD
2027-01-08 02:00:00.560 Mill.A               ON  GOOD
2027-01-08 03:00:00.000 Harbor.A             OFF GOOD
2027-01-08 03:00:00.040 Harbor.B             ON  GOOD
2027-01-08 03:00:00.500 Harbor.B             OFF GOOD
2027-01-08 03:00:00.560 Harbor.A             ON  GOOD
2027-01-08 03:00:00.700 Harbor.A             OFF GOOD
2027-01-08 03:00:00.740 Harbor.B             ON  GOOD
2027-01-08 03:59:59.900 Harbor.CLOSE         ON  GOOD
2027-01-08 04:00:00.000 Harbor.B             OFF GOOD
2027-01-08 04:00:00.060 Harbor.A             ON  GOOD
2027-01-08 04:00:00.200 Harbor.CLOSE         OFF GOOD
2027-01-08 07:00:00.000 Harbor.A             OFF GOOD
2027-01-08 07:00:00.040 Harbor.B             ON  GOOD
2027-01-08 07:00:00.500 Harbor.B             OFF GOOD
2027-01-08 07:00:00.560 Harbor.A             ON  GOOD
2027-01-08 09:00:00.000 Mill.A               OFF GOOD
2027-01-08 09:00:00.040 Mill.B               ON  GOOD
2027-01-08 09:00:00.500 Mill.B               OFF GOOD
2027-01-08 09:00:00.560 Mill.A               ON  GOOD
2027-01-08 09:00:00.700 Mill.A               OFF GOOD
2027-01-08 09:00:00.740 Mill.B               ON  GOOD
2027-01-08 09:19:59.900 Mill.CLOSE           ON  GOOD
2027-01-08 09:20:00.000 Mill.B               OFF GOOD
2027-01-08 09:20:00.060 Mill.A               ON  GOOD
2027-01-08 09:20:00.200 Mill.CLOSE           OFF GOOD
2027-01-08 15:00:00.000 Harbor.A             OFF GOOD
2027-01-08 15:00:00.040 Harbor.B             ON  GOOD
2027-01-08 15:00:00.500 Harbor.B             OFF GOOD
2027-01-08 15:00:00.560 Harbor.A             ON  GOOD
