line 1
line 2
line 3
Forecast for leg 1: the cutoff is estimated at 0:35:00
 team  arrival   margin  pace
    1  0:30:00 +0:05:00  3:59 per km for 5000 m
    2  0:32:00 +0:03:00  3:47 per km for 5000 m
    3  0:36:00 -0:01:00  3:23 per km for 5000 m
Team 3, leg 1: the pace is unknown
Forecast for leg 2 (incomplete): the cutoff is unknown
 team  arrival   margin  pace
    1  unknown  unknown  the pace is unknown
    2  unknown  unknown  the pace is unknown
    3  unknown  unknown  the pace is unknown
Forecast for leg 2: the cutoff is estimated at 1:05:00
 team  arrival   margin  pace
    1  1:00:00 +0:05:00  3:29 per km for 10000 m
    2  1:02:00 +0:03:00  3:17 per km for 10000 m
    3  1:09:00 -0:04:00  2:59 per km for 10000 m
Forecast for leg 2: the cutoff is estimated at 1:05:00
 team  arrival   margin  pace
    1  1:00:00 +0:05:00  3:29 per km for 10000 m
    2  1:02:00 +0:03:00  3:17 per km for 10000 m
    3  1:05:00  0:00:00  2:59 per km for 10000 m
line 4
Forecast for leg 1 (incomplete): the cutoff is estimated at 0:37:00
 team  arrival   margin  pace
    1  unknown  unknown  the pace is unknown
    2  0:32:00 +0:05:00  4:11 per km for 5000 m
    3  0:36:00 +0:01:00  3:47 per km for 5000 m
line 5
Forecast for leg 1: the cutoff is firm at 0:35:40
 team  arrival   margin  pace
    1  0:30:40 +0:05:00  the sash was handed over
    2  0:32:00 +0:03:40  3:55 per km for 5000 m
    3  0:36:00 -0:00:20  3:31 per km for 5000 m
line 6
line 7
Forecast for leg 1: the cutoff is firm at 0:35:40
 team  arrival   margin  pace
    1  0:30:40 +0:05:00  the sash was handed over
    2  0:32:10 +0:03:30  the sash was handed over
    3  unknown  unknown  the next runner was sent off
Forecast for leg 3: there's no cutoff
 team  arrival   margin  pace
    1  1:31:40        -  there's no cutoff
    2  1:33:10        -  there's no cutoff
    3  1:36:40        -  there's no cutoff
