# Reviews

## 2027-01-08, at 7ad8446

One bug, a small one, in the forecast. None was found in shifts, leg times, totals or places.

### What was tried
- 6,000 races built from known times, through the console, with many ties, shuffled and missing
  entries, and a stop partway. Leg times, totals, places, expected arrivals and cutoffs all matched
  a separate model, and no true entry was flagged.
- In those races, a watch that was off and then shifted, and a shift there and back. Both gave the
  true results. Adding one flagged line never gave a new leg time, total or pace from `show pace`,
  but it did give a new firm cutoff, which is the bug below.
- A C caller with sanitizers on, making random calls with extreme numbers, entries taken from the
  history, and results that outlive their book. Nothing went wrong.
- By hand: shifts to zero and to the clock's limit, odd console text, README.md's C program, and the
  gaps that README.md and NOTES.md name.
- Size: results take 0.1 s for 2,000 teams and 400,000 entries, and under 4 s for 200,000 teams on
  ten legs. Asking `Results.pace` for every team still on the road is quadratic, at 0.4 s for 2,000
  teams and 18 s for 20,000. That's far beyond any ekiden, so it isn't counted as a bug.

### Bug: a flagged group start turns an unknown cutoff into a firm one that's too late
Team 1 led at 30:00, but its time at the exchange was missed. Team 3 was sent off at 35:00, and the
timekeeper types team 1 for it:

    race 3 10000 10000
    cutoff 1 behind 5:00
    time 2 1 10000 33:00
    time 1 2 2000 36:00
    group 2 35:00 1
    show flags
    show forecast 1

**The right answer** is that the cutoff is unknown and the forecast incomplete, as it is without
the `group` line, and once that line is corrected to team 3. Team 1 is in at an unknown time, and
all that says it wasn't the leader is a flagged line. By rule 8 of NOTES.md, no forecast rests on a
disputed time.

**The program** flags the `group` line, and yet prints `the cutoff is firm at 0:38:00`, as a
complete forecast, with a margin of +5:00 for team 2. The real cutoff was 35:00, and the margin
+2:00. The same happens with `group 2 3:50 1`, which is flagged as impossible by itself.

The test "a slip on a team's next leg leaves the cutoff firm where it was sent off" asks for a firm
cutoff from a book of the same shape, in which the group start happens to be right. So that test
and rule 8 disagree. NOTES.md settles only the case where the team's arrival is disputed too.

### Gaps for the owner to decide
1. **A missing leader hides a forgotten group start,** as a disputed one does. README.md gave only
   the slow pace as the harm of a missing leader. With the race and cutoff above, enter
   `time 1 2 1000 33:00`, `time 2 1 10000 33:00`, `time 3 1 10000 37:00`, `time 2 2 10000 66:00` and
   `time 3 2 10000 65:00`. There are no flags, and at the finish team 3 is ahead of team 2 with
   1:05:00, in a table marked incomplete. It was really sent off at 35:00, and is behind with
   1:07:00. The book knows that team 1 was in by 31:00, so it could tell that team 3 was late.
2. **It's easy to strike out another team's time after a shift** (the open question in NOTES.md).
   Time teams 1, 2 and 3 at one spot, correct line 1, and shift. Lines 5, 6 and 7 are now teams 2, 3
   and 1, so `withdraw 6`, meant for team 2, removes team 3's time and prints nothing. The console
   has no command that shows a line.

These were settled as built, and still behave as described:
- A team that's left off the first of two waves is ranked with no flag, in a table marked complete.
  In the race tried, its total was two minutes short, and it took second place from another team.
  A group start that's mistyped as 53:00 for 35:00 likewise clears another team's late flag, while
  its own team's arrival isn't in the book.
- A leader who's timed at both 30:00 and 30:01 clears a late team's flag, and that team is ranked.
- With the leader's arrival not entered, a runner was told 4:29 per km, and needed 2:59.

## 2027-01-08, at 073928a

A second look at the same code, where the review above didn't go. One new bug, which takes two
slips. The bug above is still open.

### What was tried
- 40,000 races with group starts, in which one true line was replaced by a slip in its team, leg,
  distance or time. In the 20,869 where the slip was flagged, no wrong leg time or total was shown.
  Some gave a wrong cutoff or pace, as in gaps 1 and 2.
- 30,000 messy books, about 13,000 of them with a disputed runner, with plans set, replaced and
  cleared. Given who was disputed, every leg's forecast matched a separate model of NOTES.md, in its
  cutoff, arrivals, margins and paces.
- From C, three threads reading a book and its results while a fourth took turns to shift it and
  change its plans and cutoffs. No snapshot changed, valgrind found no race or leak, and memory
  stayed flat over 20,000 refreshes.
- Many legs, with a late team at each exchange: 0.03 s for 60 teams on 100 legs, 0.6 s for 20 on
  1,000, and 25 s for 2 on 20,000. That's far beyond any ekiden, so it isn't counted as a bug.
- By hand: a second slip on top of a flagged one, and a group start that's split over several lines.

### Bug: a flagged arrival clears the flag on an impossible group start
Team 1 led at 30:00. Team 3 was sent off at 35:00 and came in at 36:00, and the timekeeper types
team 1 for it both times:

    race 3 10000 10000
    cutoff 1 behind 5:00
    time 1 1 10000 30:00
    time 2 1 10000 33:00
    group 2 35:00 1
    time 1 1 10000 36:00
    time 1 2 10000 60:00
    show flags
    show legs 1
    show forecast 1

**The right answer** is that the group start is flagged, and team 1's second leg and the cutoff are
unknown. That's what the program says without the 36:00 line, or with 34:00 in its place. The 30:00
arrival still stands, and only a flagged line says that the team could have been sent off. By rules
4 and 8 of NOTES.md, no result or forecast rests on such a line.

**The program** flags only the two arrivals. It shows 25:00 for team 1's second leg, not marked
disputed, where the runner took 30:00. It also says `the cutoff is firm at 0:38:00`, in a complete
forecast, where the real cutoff was 35:00. Unlike in the bug above, the group start has no flag.

It can also give another team a total that's too short. Here teams 2 and 3 were both sent off at
35:00, but the group start is mistyped and leaves team 2 out:

    race 4 10000 10000
    cutoff 1 at 35:00
    time 1 1 10000 30:00
    time 2 1 10000 37:00
    time 2 2 10000 65:00
    time 3 1 10000 36:00
    group 2 53:00 3
    time 3 1 10000 66:00
    show flags
    show legs 2

Before the 66:00 line, which is team 3's finish typed on the wrong leg, the group start and team 2
are both flagged. That line is flagged itself, yet it clears both. Team 2's total should stay
unknown, and is really 1:07:00, but the program shows 1:05:00.

### Gaps for the owner to decide
1. **One flagged slip in the leader's arrival can give a pace that loses the sash.** With the first
   race and cutoff above, enter `time 1 1 5000 15:00`, `time 1 1 1000 30:00` (for 10000),
   `time 2 1 10000 33:00` and `time 3 1 5000 18:00`. Team 1 is flagged, but `show pace 3 1` says
   3:59 per km to beat 38:00, where it takes 3:23 to beat 35:00. This is rule 6's limit, but the
   timekeeper believes that the arrival is in. The pace could be unknown while a runner on that leg
   is disputed.
2. **A forecast's cutoff can be firm at a time after the group start has gone.** In that race,
   `group 2 35:00 3` and `time 3 1 10000 36:00` alone give "firm at 0:41:00", and a margin of +5:00
   for the team that was sent off. A team that was sent off is taken as the leader.
3. **README.md's list of what to save for a restart leaves out corrections and withdrawals.** A
   caller who follows it to the letter gets the struck-out times back.
4. **The console takes `#` as the start of a comment,** which README.md doesn't say. So
   `group 2 35:00 2 #3` is accepted, and leaves team 3 out.
5. **A flag on a group start that's split over several lines needn't name the first,** though
   NOTES.md says so of lines that give the same time. With four teams, enter `group 2 35:00 3`,
   `group 2 35:00 2`, `group 2 35:00 4` and `time 1 1 10000 36:00`, and it names line 2. No result
   is affected.
