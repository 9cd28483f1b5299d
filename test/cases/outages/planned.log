2027-01-08 03:00:00.000 Mill.A               ON  STATUS
2027-01-08 03:00:00.000 Mill.B               OFF STATUS
2027-01-08 03:00:00.000 Harbor.A             ON  STATUS
2027-01-08 03:00:00.000 Harbor.B             OFF STATUS
2027-01-08 03:00:59.900 Mill.OPEN            ON  GOOD
2027-01-08 03:00:59.900 Harbor.OPEN          ON  GOOD
2027-01-08 03:01:00.000 Mill.A               OFF GOOD
2027-01-08 03:01:00.000 Harbor.A             OFF GOOD
2027-01-08 03:01:00.040 Mill.B               ON  GOOD
2027-01-08 03:01:00.040 Harbor.B             ON  GOOD
2027-01-08 03:01:00.200 Mill.OPEN            OFF GOOD
2027-01-08 03:01:00.200 Harbor.OPEN          OFF GOOD
2027-01-08 03:39:59.900 Mill.CLOSE           ON  GOOD
2027-01-08 03:40:00.000 Mill.B               OFF GOOD
2027-01-08 03:40:00.060 Mill.A               ON  GOOD
2027-01-08 03:40:00.150 Mill.A               OFF GOOD
2027-01-08 03:40:00.190 Mill.B               ON  GOOD
2027-01-08 03:40:00.200 Mill.CLOSE           OFF GOOD
2027-01-08 03:41:59.900 Harbor.CLOSE         ON  GOOD
2027-01-08 03:42:00.000 Harbor.B             OFF GOOD
2027-01-08 03:42:00.060 Harbor.A             ON  GOOD
2027-01-08 03:42:00.200 Harbor.CLOSE         OFF GOOD
