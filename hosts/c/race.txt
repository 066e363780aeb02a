# Three teams run three legs. Late teams are sent off five minutes after the leader.
race 3 10000 5000 8000
cutoff 1 behind 5:00
cutoff 2 behind 5:00

# Team 3's first runner is in trouble, and doesn't make it.
time 1 1 10000 30:00
time 2 1 10000 34:30
time 3 1 9000 31:40
show pace 3 1
group 2 35:00 3
time 3 1 10000 37:00

# Team 3 passes team 2 on the road, but is still behind it.
time 1 2 5000 45:10
time 3 2 5000 49:30
time 2 2 5000 50:00
show road 2 5000
show standings 2 5000

# Team 2's finish is mistyped, and then corrected.
time 1 3 8000 1:09:40
time 2 3 8000 1:04:20
time 3 3 8000 1:12:10
show flags
show standings 3 8000
correct 10 time 2 3 8000 1:14:20
show standings 3 8000
show legs 3
