# Halfway through the first leg, team 3's coach looks ahead.
race 3 10000 10000 10000
cutoff 1 behind 5:00
cutoff 2 behind 5:00
time 1 1 5000 15:00
time 2 1 5000 16:00
time 3 1 5000 18:00
show forecast 1
show pace 3 1

# The next leg needs plans.
show forecast 2
plan all 2 30:00
plan 3 2 34:00
show forecast 2

# Without its own plan, team 3 goes by the default.
plan 3 2 none
show forecast 2

# The leader's time is disputed, and then put right.
time 1 1 5000 15:01
show forecast 1
withdraw 4

# The leader is in, and team 3 doesn't make it.
time 1 1 10000 30:40
show forecast 1
time 2 1 10000 32:10
group 2 35:40 3
show forecast 1

# The last leg has no cutoff.
plan all 3 31:00
show forecast 3
