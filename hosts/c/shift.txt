# The watch at 5 km was started 20 seconds late.
race 3 10000 10000
cutoff 1 behind 5:00
time 1 1 5000 14:40
time 2 1 5000 15:40
time 3 1 5000 17:40
show forecast 1
shift 1 5000 +0:20
show road 1 5000
show forecast 1

# Team 2's time is now on line 5.
correct 5 time 2 1 5000 16:01
show road 1 5000

# The watch at the exchange was 10 seconds ahead, and it timed the group start too.
time 1 1 10000 30:10
time 2 1 10000 32:10
time 3 1 10000 36:10
group 2 35:10 3
time 3 2 10000 1:06:00
shift 1 10000 -0:10
show legs 3
show flags
