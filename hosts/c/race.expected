line 1
line 2
line 3
Team 3, leg 1: 3:19 per km for 1000 m to beat the cutoff at 0:35:00
line 4
line 5
line 6
line 7
line 8
Road order at 5000 m of leg 2
place  team     time  gained
    1     1  0:45:10       0
    2     3  0:49:30      +1
    3     2  0:50:00      -1
Standings at 5000 m of leg 2
place  team     time  gained
    1     1  0:45:10       0
    2     2  0:50:00       0
    3     3  0:51:30       0
line 9
line 10
line 11
Flag on line 10 and line 8 (team 2, leg 3): nobody could have run that fast
Standings at 8000 m of leg 3 (incomplete)
place  team     time  gained
    1     1  1:09:40       0
    2     3  1:14:10       0
    -     2  unknown       -
line 12
Standings at 8000 m of leg 3
place  team     time  gained
    1     1  1:09:40       0
    2     3  1:14:10      +1
    3     2  1:14:20      -1
Team 3
  leg     time    total
    1  0:37:00  0:37:00
    2  0:14:30  0:51:30  group start
    3  0:22:40  1:14:10
