# A word that begins with # starts a comment, even if it was meant as a team's number.
race 3 10000 10000
cutoff 1 behind 5:00
time 1 1 10000 30:00 # leader
group 2 35:00 2 #3
time 3 1 10000 36:00#late
time 3 1 10000 36:00
show flags
