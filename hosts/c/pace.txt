# Team 2 can just beat a fixed cutoff, and team 3 is a second too late to.
race 3 10000 10000
cutoff 1 behind 5:00
cutoff 1 at 35:00
time 2 1 9000 32:59
time 3 1 9000 33:00
show pace 2 1
show pace 3 1

# The officials waive it.
cutoff 1 none
show pace 2 1
show pace 3 1
