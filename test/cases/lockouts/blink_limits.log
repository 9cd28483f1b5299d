2027-01-08 12:00:00.000 Mill.A               ON  STATUS
2027-01-08 12:00:00.000 Mill.B               OFF STATUS
2027-01-08 13:00:00.000 Mill.A               OFF GOOD
2027-01-08 13:00:00.040 Mill.B               ON  GOOD
2027-01-08 13:00:00.500 Mill.B               OFF GOOD
2027-01-08 13:00:00.540 Mill.A               ON  GOOD
2027-01-08 13:00:50.000 Mill.A               OFF GOOD
2027-01-08 13:00:50.015 Mill.A               ON  GOOD
2027-01-08 13:00:50.020 Mill.B               ON  GOOD
2027-01-08 13:00:50.035 Mill.B               OFF GOOD
2027-01-08 13:00:50.040 Mill.A               OFF GOOD
2027-01-08 13:00:50.055 Mill.A               ON  GOOD
2027-01-08 12:00:00.000 Harbor.A             ON  STATUS
2027-01-08 12:00:00.000 Harbor.B             OFF STATUS
2027-01-08 13:00:00.000 Harbor.A             OFF GOOD
2027-01-08 13:00:00.040 Harbor.B             ON  GOOD
2027-01-08 13:00:00.500 Harbor.B             OFF GOOD
2027-01-08 13:00:00.540 Harbor.A             ON  GOOD
2027-01-08 13:00:50.000 Harbor.A             OFF GOOD
2027-01-08 13:00:50.003 Harbor.B             ON  GOOD
2027-01-08 13:00:50.005 Harbor.B             OFF GOOD
2027-01-08 13:00:50.009 Harbor.A             ON  GOOD
2027-01-08 13:00:50.016 Harbor.B             ON  GOOD
2027-01-08 13:00:50.018 Harbor.B             OFF GOOD
2027-01-08 12:00:00.000 Quarry.A             ON  STATUS
2027-01-08 12:00:00.000 Quarry.B             OFF STATUS
2027-01-08 13:00:00.000 Quarry.A             OFF GOOD
2027-01-08 13:00:00.040 Quarry.B             ON  GOOD
2027-01-08 13:00:00.500 Quarry.B             OFF GOOD
2027-01-08 13:00:00.540 Quarry.A             ON  GOOD
2027-01-08 13:00:50.000 Quarry.A             OFF GOOD
2027-01-08 13:00:50.003 Quarry.B             ON  GOOD
2027-01-08 13:00:50.005 Quarry.B             OFF GOOD
2027-01-08 13:00:50.010 Quarry.A             ON  GOOD
2027-01-08 13:00:50.016 Quarry.B             ON  GOOD
2027-01-08 13:00:50.018 Quarry.B             OFF GOOD
