# Notes

## Open questions about the spec
- **Should a cutoff be firm when the only team that's in was named in a disputed group start?** Team
  3 is sent off at 35:00 and arrives at 36:00, so a cutoff 5:00 behind the leader is firm at 35:00.
  If its next runner is then disputed, that start is no longer known, and the cutoff is firm at
  41:00 until the slip is put right or an earlier arrival is entered. That's taken as part of the
  limit on a leader whose arrival wasn't entered. The alternative is to call it estimated.

## Rules that must always hold
1. A team's total is exactly the sum of its runners' leg times, in whole seconds, including after a
   group start.
2. Standings follow that total, whatever the order on the road. Being sent off early never saves a
   team a second.
3. A missing time is shown as unknown, and never produces a rank or a place gained.
4. An impossible entry is flagged, and no result rests on it until it's put right.
5. After a correction, the results are as if the right entry had been made at first, and the old
   entry can still be read. A refused call changes nothing.
6. A runner who holds the pace that we give hands over the sash before the cutoff. The one limit is
   that a pace is too slow if the true leader's arrival hasn't been entered. This rule doesn't cover
   estimates.
7. A forecast is never a result: plans and forecasts change no leg time, total, place, flag or
   today's pace, which is the one that `Results.pace` gives.
8. No forecast rests on a disputed time, or has a runner beat the fastest pace.
9. Whenever the book gives a pace to run today, the forecast has the same cutoff and pace.
10. A shift moves all of its checkpoint's times by the same amount, and no other time.
11. Shifting straight back by the same amount restores every leg time, total, place, pace and
    forecast.
12. A group start that's later than any standing arrival of one of its teams at that exchange is
    flagged, whatever else is in the book.
13. A cutoff behind the leader is never firm, and gives no pace to run today, while a runner on that
    leg is disputed, or is in at an unknown time, unless their team counts as sent off there.
14. A forecast's cutoff behind the leader is never later than the known start of a runner who was
    sent off there.

## Other rules
- A team with a missed exchange time has no rank at the finish, but has its place on the road.
- While one team's time is missing, the others are ranked, and the table says it's incomplete.
- Equal times share a place (1, 2, 2, 4).
- Today's pace is unknown for a cutoff behind the leader until the leader is in.
- The same time entered twice is accepted. Two different times for one spot are flagged, and the
  later entry doesn't win. If several lines give the same flagged time, the flag names the first.
- A time is checked against the team's previous one, and then against all of its earlier times that
  aren't disputed, back to its latest group start, and against the gun. So one slip doesn't flag all
  the rest.
- A group start that's before the fastest possible team could reach the exchange is flagged, and has
  no bearing on whether other teams were late. Any later time is accepted, even one before the
  team's previous runner set off.
- A group start gets a flag for each of its teams that had already arrived. The flag names that
  team's latest arrival before the start, whether that arrival is flagged or not.
- A runner may be in a group start in the very second that the teammate arrives, or not. The entry
  decides.
- While a flag stands, every time of the runners that its lines are about is unknown. For a group
  start, that's every runner sent off on that leg at that time.
- An exchange may have several group starts. Nobody is late there, whatever the planned cutoff, if
  every handover is no later than the last one that isn't flagged. Otherwise none of them keeps the
  exchange open, and every handover after the first group start or the cutoff is flagged.
- So a team that was left off the first wave's line isn't noticed if it came in before the second.
  And a group start that left one team out excuses no other until its line is corrected.
- A group start whose teams all arrived in that very second is taken as a handover that the
  officials allowed. It can close the exchange, but doesn't keep it open for anyone else.
- A team that's already flagged on a leg isn't also flagged as late there.
- A change of cutoff or of plan isn't a line, so it isn't in the history.
- A pace is still given to a team that lost its own sash at an earlier group start.
- A pace is unknown after a group start that doesn't name the team, and for a cutoff behind the
  leader while any team is known to be in but its time is missing, or any runner on the leg is
  disputed. That goes for one that would be out of reach too.
- A time or a distance is at most 2,147,483,647, and a race has at most 2^30 legs.

### Shifts
- A shift moves every time that stands at exactly its checkpoint, flagged or not. At an exchange,
  the group starts onto the next leg move too, even if nobody has arrived yet.
- It's a correction of each of those lines, so rule 5 covers it. The new lines go at the end of the
  book, in the order of the old ones.
- Its count is of lines. So a group start counts once however many teams it names, and a time that
  was entered twice counts twice.
- Times that are entered afterwards are taken as typed. Plans and fixed cutoffs don't move, and a
  cutoff behind the leader follows the leader's new time. Flags come and go by the usual rules.
- It's refused for the first of these that fits: a checkpoint that isn't on the course, a shift of
  zero, nothing to move, or a time that would go below zero or past the clock's limit.

### The forecast
- A plan is the time that a runner should take for a leg. It's one team's, or the leg's default for
  teams without their own. Replacing or clearing the default leaves the teams' own plans alone.
- A plan is refused for an unknown team or leg, or if it beats the fastest pace by any fraction of a
  second.
- A runner's known points are their start, if it's known, and their times on the leg. The first of
  these that fits gives the expected arrival:
  1. If the finish is known, it's that.
  2. It's unknown if the runner is disputed, the team has an entry on a later leg, or any group
     start was entered at this leg's end.
  3. With two or more known points, the runner goes on from the furthest, at their average pace
     between the first and the furthest, but no faster than the fastest pace.
  4. With one, they go on from it at the plan's even pace.
  5. With none, they take the planned time from their expected start. That's the teammate's expected
     arrival, or that exchange's expected cutoff if there's a cutoff and it's earlier. A fixed
     cutoff counts even if it's before any team could reach the exchange.
- An arrival is rounded up to a whole second. It's unknown if anything that it needs is unknown, or
  if it passes the clock's limit.
- A fixed cutoff is firm, and so is a gap after the first known arrival. Until there is one, the gap
  runs from the earliest expected arrival, and is estimated. Teams with no expected arrival are then
  left out.
- A gap cutoff is brought forward to the earliest known start of a runner who was sent off there, if
  that's earlier. An unknown cutoff stays unknown, a fixed one stays as set, and no flag changes.
- While a runner on the leg is disputed, a gap cutoff that would be firm is estimated, at the same
  time, unless every such runner's team counts as sent off there.
- A forecast is incomplete just when a gap cutoff is estimated without some team, or is unknown.
  With a firm cutoff or none, an unknown arrival only shows in the team's row.
- A gap cutoff is unknown while a team is known to be in, with its time missing or disputed, unless
  it counts as sent off there. It counts only while the runner who was sent off isn't disputed, even
  if the group start turns out to be right.
- A forecast's pace follows the rules of today's, and needs no plan for the leg. But it runs to the
  expected cutoff, and from the expected start if the runner has no known point.
