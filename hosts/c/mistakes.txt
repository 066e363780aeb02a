# Most of these commands are turned down, and the console carries on.
show flags
race 0 5000
race 2 5000 5000
race 2 5000
time 3 1 5000 15:00
time 1 1 5001 15:00
time 1 1 5000 15:60
time 1 1 5000 1500
time 1 1 5000 15:00 16:00
time 1 1 4294972296 15:00
group 2 20:00
cutoff 2 at 40:00
plan 3 1 15:00
plan 0 1 15:00
plan all 3 none
plan all 1 9:59
plan 1 1
plan 1 all 15:00
plan 1 1 none 15:00
show forecast 3
sprint
time 1 1 5000 15:00
withdraw 1
correct 1 time 1 1 5000 15:01
show legs 1
