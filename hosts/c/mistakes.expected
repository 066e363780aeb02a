? begin with: race TEAMS METERS...
? at least one team is needed
? the race is already set up
? there's no such team
? the distance is out of range
? expected a time, such as 15:07 or 1:02:30
? expected a time, such as 15:07 or 1:02:30
? too many words
? expected a number
? at least one team is needed
? there's no exchange before the first leg or after the last
? there's no such team
? there's no such team
? there's no such leg
? the plan would mean beating the fastest pace
? expected a time, such as 15:07 or 1:02:30
? expected a number
? too many words
? there's no such leg
? no such command
line 1
? that line was already corrected or withdrawn
Team 1
  leg     time    total
    1  unknown  unknown
    2  unknown  unknown
