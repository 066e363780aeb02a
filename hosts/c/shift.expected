line 1
line 2
line 3
Forecast for leg 1: the cutoff is estimated at 0:34:20
 team  arrival   margin  pace
    1  0:29:20 +0:05:00  3:55 per km for 5000 m
    2  0:31:20 +0:03:00  3:43 per km for 5000 m
    3  0:35:20 -0:01:00  3:19 per km for 5000 m
moved 3
line 1 is now line 4
line 2 is now line 5
line 3 is now line 6
Road order at 5000 m of leg 1
place  team     time  gained
    1     1  0:15:00       -
    2     2  0:16:00       -
    3     3  0:18:00       -
Forecast for leg 1: the cutoff is estimated at 0:35:00
 team  arrival   margin  pace
    1  0:30:00 +0:05:00  3:59 per km for 5000 m
    2  0:32:00 +0:03:00  3:47 per km for 5000 m
    3  0:36:00 -0:01:00  3:23 per km for 5000 m
line 7
Road order at 5000 m of leg 1
place  team     time  gained
    1     1  0:15:00       -
    2     2  0:16:01       -
    3     3  0:18:00       -
line 8
line 9
line 10
line 11
line 12
moved 4
line 8 is now line 13
line 9 is now line 14
line 10 is now line 15
line 11 is now line 16
Team 3
  leg     time    total
    1  0:36:00  0:36:00
    2  0:31:00  1:07:00  group start
No flags
