2027-01-08 00:00:00.000 Mill.A               ON  STATUS
2027-01-08 00:00:00.000 Mill.B               OFF STATUS
2027-01-08 00:00:00.000 Harbor.A             ON  STATUS
2027-01-08 00:00:00.000 Harbor.B             OFF STATUS
link restored

2027-01-08 08:00:00.000 Mill.A               OFF GOOD
2027-01-08 08:00:00.040 Mill.B               ON  GOOD
2027-01-08 08:00:00.500 Mill.B               OFF GOOD
2027-01-08 08:00:00.560 Mill.A               ON  GOOD
2027-01-08 05:00:00.000 Harbor.A             OFF GOOD
2027-01-08 05:00:00.040 Harbor.B             ON  GOOD
2027-01-08 05:00:00.500 Harbor.B             OFF GOOD
2027-01-08 05:00:00.560 Harbor.A             ON  GOOD
2027-01-08 09:00:00.000 DOOR                 ON  GOOD
