line 1
line 2
? expected a time, such as 15:07 or 1:02:30
line 3
Flag on line 3 and line 2 (team 3, leg 1): the runner came in after a group start that doesn't name the team
