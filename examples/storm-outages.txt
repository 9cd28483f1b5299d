START                    BREAKER    OUTCOME         SECONDS  OPENINGS  CLOSINGS  POSITION  LINES
2027-01-08 03:14:07.120  Mill Road  reclosed          0.601         1         1  closed    7-10
2027-01-08 03:15:30.004  Harbor     lockout          15.917         3         2  open      11-16,23-26
2027-01-08 03:15:41.200  Quarry     chatter           0.660         0         0  closed    17-22
2027-01-08 03:31:12.500  Quarry     unknown        2027.500         0         0  unknown   33
2027-01-08 04:02:10.180  Harbor     planned_close     0.063         0         1  closed    34-36

LEFTOVER          COUNT  LINES
unlisted_contact      1  38
repeat                6  27-32
first_status          6  1-6
idle_command          1  37

BREAKER    START                    END                      KIND        SECONDS  DOUBT  OPENINGS
Mill Road  2027-01-08 03:14:07.120  2027-01-08 03:14:07.721  momentary     0.601  0.000         1
Harbor     2027-01-08 03:15:30.004  2027-01-08 04:02:10.243  sustained  2800.239  0.000         3

BREAKER    POSITION  MOMENTARY  SUSTAINED  UNKNOWN   SECONDS
Mill Road  closed            1          0        0     0.000
Harbor     closed            0          1        0  2800.239
Quarry     unknown           0          0        0     0.000
