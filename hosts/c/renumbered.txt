# After the correction, the lines are no longer in the teams' order.
race 3 10000 10000
cutoff 1 behind 5:00
time 1 1 5000 14:00
time 2 1 5000 15:40
time 3 1 5000 17:40
correct 1 time 1 1 5000 14:40
shift 1 5000 +0:20

# Team 2's time is now on line 5.
withdraw 5
show road 1 5000
shift 1 5000 -0:20
