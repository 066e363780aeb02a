line 1
line 2
Team 2, leg 1: 2:00 per km for 1000 m to beat the cutoff at 0:35:00
Team 3, leg 1: the cutoff is out of reach
Team 2, leg 1: there's no cutoff
Team 3, leg 1: there's no cutoff
