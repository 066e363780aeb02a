# A group start is entered as an arrival, and is corrected at the second try.
race 3 10000 10000
cutoff 1 behind 5:00
time 3 1 10000 35:00
correct 1 sprint
correct 1 group 2 35:00 3
time 3 2 10000 65:00
show legs 3
