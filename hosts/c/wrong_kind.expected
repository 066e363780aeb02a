line 1
? no such command
line 2
line 3
Team 3
  leg     time    total
    1  unknown  unknown
    2  0:30:00  unknown  group start
