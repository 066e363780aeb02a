# Notes

## Open questions about the spec
- **Does a team with a missed exchange time get a rank at the finish?** With no group start, its
  finish time would be its total. But the spec makes the total a sum of leg times, and two of those
  are unknown, so it gets none. It still has its place on the road.
- **Do other teams get ranks while one team's time is missing?** Yes, among the teams whose times
  are known, since otherwise nothing could be shown during a race. The table says it's incomplete.
- **How are ties settled?** They aren't. Equal times share a place (1, 2, 2, 4), since breaking a tie
  by the order on the road would go against "whatever the order on the road".
- **What is the cutoff?** Races use both a fixed time and a gap behind the first team to reach the
  exchange, so each leg may have either. A gap gives no pace until the leader is in, since we don't
  guess when that will be. If the leader is in but the book has no sign of it, the cutoff comes out
  too late, and the pace too slow. The alternative is no pace until every team ahead is accounted
  for.
- **Should a leader's disputed time still set the cutoff?** It doesn't, so the next team's does. If
  the leader is timed at both 15:00 and 15:01, a late team whose group start was forgotten can lose
  its flag and be ranked, until that's put right. The table says it's incomplete. The alternative
  lets one mistyped time flag the whole field as late.
- **How early can a group start be?** No earlier than the fastest possible team could reach the
  exchange. Any later time is accepted, even one before the team's previous runner set off, since
  exchanges have their own cutoffs. Flagging that would catch more typing slips.
- **May a team hand over between two waves?** Yes, so a team that was left off the first wave's line
  isn't noticed if it came in before the second. The alternative is to record each such handover.
- **Should a group start that left one team out still excuse the others?** It doesn't, by rule 4. So
  teams that came in after the cutoff or an earlier wave, but before it, are flagged too until the
  line is corrected. The alternative shows their totals, which may be too short.

## Rules that must always hold
1. A team's total is exactly the sum of its runners' leg times, in whole seconds, including after a
   group start.
2. Standings follow that total, whatever the order on the road. Being sent off early never saves a
   team a second.
3. A missing time is shown as unknown, and never produces a rank or a place gained.
4. An impossible entry is flagged, and no result rests on it until it's put right.
5. After a correction, the results are as if the right entry had been made at first, and the old
   entry can still be read. A refused call changes nothing.
6. A runner who holds the pace that we give hands over the sash before the cutoff, as the book
   knows it.

## Other rules
- The same time entered twice is accepted. Two different times for one spot are flagged, and the
  later entry doesn't win. If several lines give the same flagged time, the flag names the first.
- A time is checked against the team's previous one, and then against all of its earlier times that
  aren't disputed, back to its latest group start, and against the gun. So one slip doesn't flag all
  the rest.
- A group start that's before the fastest possible team could reach the exchange is flagged, and has
  no bearing on whether other teams were late.
- A runner may be in a group start in the very second that the teammate arrives, or not. The entry
  decides.
- While a flag stands, every time of the runners that its lines are about is unknown. For a group
  start, that's every runner sent off on that leg at that time.
- An exchange may have several group starts. Nobody is late there, whatever the planned cutoff, if
  every handover is no later than the last one that isn't flagged. Otherwise none of them keeps the
  exchange open, and every handover after the first group start or the cutoff is flagged.
- A group start whose teams all arrived in that very second is taken as a handover that the
  officials allowed. It can close the exchange, but doesn't keep it open for anyone else.
- A team that's already flagged on a leg isn't also flagged as late there.
- A change of cutoff isn't a line, so it isn't in the history.
- A pace is still given to a team that lost its own sash at an earlier group start.
- A pace is unknown after a group start that doesn't name the team, and for a cutoff behind the
  leader while any team is known to be in but its time is missing or disputed.
- A time or a distance is at most 2,147,483,647, and a race has at most 2^30 legs.
