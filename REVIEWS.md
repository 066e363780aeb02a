# Reviews

## 2027-01-08, at 7ad8446

One bug, a small one, in the forecast. None was found in shifts, leg times, totals or places.

### What was tried
- 6,000 races built from known times, through the console, with many ties, shuffled and missing
  entries, and a stop partway. Leg times, totals, places, expected arrivals and cutoffs all matched
  a separate model, and no true entry was flagged.
- In those races, a watch that was off and then shifted, and a shift there and back. Both gave the
  true results. Adding one flagged line never gave a new leg time, total or pace from `show pace`,
  but it did give a new firm cutoff, which is the bug below.
- A C caller with sanitizers on, making random calls with extreme numbers, entries taken from the
  history, and results that outlive their book. Nothing went wrong.
- By hand: shifts to zero and to the clock's limit, odd console text, README.md's C program, and the
  gaps that README.md and NOTES.md name.
- Size: results take 0.1 s for 2,000 teams and 400,000 entries, and under 4 s for 200,000 teams on
  ten legs. Asking `Results.pace` for every team still on the road is quadratic, at 0.4 s for 2,000
  teams and 18 s for 20,000. That's far beyond any ekiden, so it isn't counted as a bug.

### Bug: a flagged group start turns an unknown cutoff into a firm one that's too late
Team 1 led at 30:00, but its time at the exchange was missed. Team 3 was sent off at 35:00, and the
timekeeper types team 1 for it:

    race 3 10000 10000
    cutoff 1 behind 5:00
    time 2 1 10000 33:00
    time 1 2 2000 36:00
    group 2 35:00 1
    show flags
    show forecast 1

**The right answer** is that the cutoff is unknown and the forecast incomplete, as it is without
the `group` line, and once that line is corrected to team 3. Team 1 is in at an unknown time, and
all that says it wasn't the leader is a flagged line. By rule 8 of NOTES.md, no forecast rests on a
disputed time.

**The program** flags the `group` line, and yet prints `the cutoff is firm at 0:38:00`, as a
complete forecast, with a margin of +5:00 for team 2. The real cutoff was 35:00, and the margin
+2:00. The same happens with `group 2 3:50 1`, which is flagged as impossible by itself.

The test "a slip on a team's next leg leaves the cutoff firm where it was sent off" asks for a firm
cutoff from a book of the same shape, in which the group start happens to be right. So that test
and rule 8 disagree. NOTES.md settles only the case where the team's arrival is disputed too.

### Gaps for the owner to decide
1. **A missing leader hides a forgotten group start,** as a disputed one does. README.md gave only
   the slow pace as the harm of a missing leader. With the race and cutoff above, enter
   `time 1 2 1000 33:00`, `time 2 1 10000 33:00`, `time 3 1 10000 37:00`, `time 2 2 10000 66:00` and
   `time 3 2 10000 65:00`. There are no flags, and at the finish team 3 is ahead of team 2 with
   1:05:00, in a table marked incomplete. It was really sent off at 35:00, and is behind with
   1:07:00. The book knows that team 1 was in by 31:00, so it could tell that team 3 was late.
2. **It's easy to strike out another team's time after a shift** (the open question in NOTES.md).
   Time teams 1, 2 and 3 at one spot, correct line 1, and shift. Lines 5, 6 and 7 are now teams 2, 3
   and 1, so `withdraw 6`, meant for team 2, removes team 3's time and prints nothing. The console
   has no command that shows a line.

These were settled as built, and still behave as described:
- A team that's left off the first of two waves is ranked with no flag, in a table marked complete.
  In the race tried, its total was two minutes short, and it took second place from another team.
  A group start that's mistyped as 53:00 for 35:00 likewise clears another team's late flag, while
  its own team's arrival isn't in the book.
- A leader who's timed at both 30:00 and 30:01 clears a late team's flag, and that team is ranked.
- With the leader's arrival not entered, a runner was told 4:29 per km, and needed 2:59.
