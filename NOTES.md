# Notes

README.md explains the terms. Here, "today's pace" is the one that `Results.pace` gives, and not a
forecast's. A team "counts as sent off" only while the runner who left in its group start isn't
disputed, even if that group start turns out to be right.

## Rules that must always hold
1. A team's total is exactly the sum of its runners' leg times, in whole seconds, including after a
   group start.
2. Standings follow that total, whatever the order on the road. Being sent off early never saves a
   team a second.
3. A missing time is shown as unknown, and never produces a rank or a place gained.
4. An impossible entry is flagged, and no result rests on it until it's put right. A group start
   that's after any standing arrival of one of its teams at that exchange is flagged, whatever else
   is in the book.
5. After a correction, the results are as if the right entry had been made at first, and the old
   entry can still be read. A refused call changes nothing.
6. A shift moves all of its checkpoint's times by the same amount, and no other time. Shifting
   straight back restores every leg time, total, place, pace and forecast.
7. A runner who holds the pace that we give hands over the sash before the cutoff. The one limit is
   that a pace is too slow if the true leader's arrival hasn't been entered. This rule doesn't cover
   estimates.
8. A forecast is never a result: plans and forecasts change no leg time, total, place, flag or
   today's pace. Whenever there's a pace to run today, the forecast has the same cutoff and pace.
9. No forecast rests on a disputed time, or has a runner beat the fastest pace.
10. A cutoff behind the leader is never firm, and gives no pace to run today, while a runner on that
    leg is disputed, or is in at an unknown time, unless their team counts as sent off there. In a
    forecast, it's never later than the known start of a runner who was sent off there.

## Other rules

### The book and its results
- A change of cutoff or of plan isn't a line, so it isn't in the history.
- A team with a missed exchange time has no rank at the finish, but has its place on the road. The
  others are still ranked, and the table says that it's incomplete.
- A pace is still given to a team that lost its own sash at an earlier group start. It's unknown
  after a group start at the leg's end that doesn't name the team.

### Flags
- A time is checked against the team's previous one, and then against all of its earlier times that
  aren't disputed, back to its latest group start, and against the gun. So one slip doesn't flag all
  the rest.
- If several lines give the same flagged time for the same team, the flag names the first.
- All the runners who were sent off on one leg at one time are one group start, even if they're on
  separate lines. A flag on it disputes them all, and needn't name the first of those lines.
- A group start that's before the fastest possible team could reach the exchange has no bearing on
  whether other teams were late. Any later time is accepted, even one before the team's previous
  runner set off.
- A group start gets a flag for each of its teams that had already arrived. In the very second that
  the teammate arrives, a runner may be in a group start or not, and the entry decides.
- An exchange may have several group starts. Nobody is late there, whatever the planned cutoff, if
  every handover is no later than the last one that isn't flagged. Otherwise none of them keeps the
  exchange open, and every handover after the first group start or the cutoff is flagged. So a group
  start that left one team out excuses no other until its line is corrected.
- A group start whose teams all arrived in that very second is taken as a handover that the
  officials allowed. It can close the exchange, but doesn't keep it open for anyone else.
- A team that's already flagged on a leg isn't also flagged as late there.

### Shifts
- A shift moves the times at exactly its checkpoint. At an exchange, the group starts move even if
  nobody has arrived yet, and a cutoff behind the leader follows the leader's new time.
- The new lines go at the end of the book, in the order of the old ones. The count is of lines, so a
  time that was entered twice counts twice.
- A shift is refused for the first of these that fits: a checkpoint that isn't on the course, a
  shift of zero, nothing to move, or a time that would go below zero or past the clock's limit.

### The forecast
- Replacing or clearing a leg's default plan leaves the teams' own plans alone. A plan is refused
  for an unknown team or leg, or if it beats the fastest pace by any fraction of a second.
- A runner's known points are their start, if it's known, and their times on the leg. The first of
  these that fits gives the expected arrival:
  1. If the finish is known, it's that.
  2. It's unknown if the runner is disputed, the team has an entry on a later leg, or any group
     start was entered at this leg's end.
  3. With two or more known points, the runner goes on from the furthest, at their average pace
     between the first and the furthest, but no faster than the fastest pace.
  4. With one, they go on from it at the plan's even pace.
  5. With none, they take the planned time from their expected start. That's the teammate's expected
     arrival, or that exchange's expected cutoff if there's a cutoff and it's earlier. A fixed
     cutoff counts even if it's before any team could reach the exchange.
- An arrival is rounded up to a whole second. It's unknown if anything that it needs is unknown, or
  if it passes the clock's limit.
- A fixed cutoff is firm. The first of these that fits gives a cutoff behind the leader:
  1. It's unknown if a team that doesn't count as sent off is in, with its time missing or disputed.
  2. Once an arrival is known, it's the gap after the first, or the earliest known start of a runner
     who was sent off there, whichever is earlier. It's estimated while a runner on the leg is
     disputed and their team doesn't count as sent off, and otherwise it's firm.
  3. It's estimated as the gap after the earliest expected arrival, leaving out the teams that have
     none. If no team has one, it's unknown.
- A forecast is incomplete just when its cutoff is unknown, or is estimated without some team's
  arrival. With a firm cutoff or none, an unknown arrival only shows in the team's row.
- A forecast's pace follows the rules of today's, and needs no plan for the leg. But it runs to the
  expected cutoff, and from the expected start if the runner has no known point.
