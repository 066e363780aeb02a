# Ekiden Race Time Book

This is a C library that keeps the times of an ekiden, a Japanese long-distance road relay. Your
program keeps the stopwatch and the display, and enters the times. The library works out who is
really ahead, flags the entries that can't be right, and lets you correct them.

In an ekiden, each of a team's runners runs one **leg**, and hands a **sash** to the next runner at
the **exchange** where that leg ends. An exchange may have a **cutoff**, which is either a fixed
time or a gap behind the leader. If the sash hasn't come by then, the next runner is **sent off**
without it, in a **group start**.

That team then has two runners on the road at once, so it looks further ahead than it is. The
library therefore gives two rankings. The **road order** is what a spectator sees, and the
**standings** go by each team's **total**, which is the sum of its runners' leg times.

## Run a race

The library comes with a small console, which reads one command from each line. This builds both:

    stet release ekiden.stet --lib c -o out
    cc -O2 -iquote out hosts/c/timebook.c out/libekiden.a -pthread -o out/timebook

Run `out/timebook`, and give it this race:

```commands
race 3 10000 10000      # Three teams run two legs of 10,000 m.
cutoff 1 behind 5:00    # Leg 1's cutoff is five minutes behind the leader.
time 1 1 10000 30:00    # Team 1 is 10,000 m into leg 1 at 30:00.
time 3 1 9000 31:40
show pace 3 1           # How fast must team 3 run to hand over its sash?
time 2 1 10000 34:30
group 2 35:00 3         # It doesn't make it, so its runner on leg 2 is sent off.
time 3 1 10000 37:00
time 1 2 10000 1:00:00
time 3 2 10000 1:04:00
time 2 2 10000 1:05:00
show road 2 10000
show standings 2 10000
show legs 3
```

Each entry is written on a numbered **line** of the book, and the console prints that number. Team 3
crosses the finish second, but it's third in the standings, because it left two minutes early:

```output
line 1
line 2
Team 3, leg 1: 3:19 per km for 1000 m to beat the cutoff at 0:35:00
line 3
line 4
line 5
line 6
line 7
line 8
Road order at 10000 m of leg 2
place  team     time  gained
    1     1  1:00:00       0
    2     3  1:04:00      +1
    3     2  1:05:00      -1
Standings at 10000 m of leg 2
place  team     time  gained
    1     1  1:00:00       0
    2     2  1:05:00       0
    3     3  1:06:00       0
Team 3
  leg     time    total
    1  0:37:00  0:37:00
    2  0:29:00  1:06:00  group start
```

Times are whole seconds on one race clock, which starts with the first leg. They're taken at a
**checkpoint**, which is any distance into a leg. The leg's full length is its exchange or the
finish. These are all of the console's commands:

| To | Type |
|-|-|
| Set up | `race TEAMS METERS...`, with a length for each leg |
| Set the cutoff at a leg's end | `cutoff LEG at TIME`, `cutoff LEG behind TIME` or `cutoff LEG none` |
| Plan a runner's time | `plan TEAM LEG TIME`, with `all` as the team for the leg's default, and `none` as the time to clear it |
| Enter | `time TEAM LEG METERS TIME`, or `group LEG TIME TEAM...` with the leg that's starting |
| Put right | `correct LINE time ...`, `correct LINE group ...` or `withdraw LINE` |
| Move all of a checkpoint's times | `shift LEG METERS +TIME` for later, or `shift LEG METERS -TIME` for earlier |
| Look | `show flags`, `show legs TEAM`, `show road LEG METERS`, `show standings LEG METERS`, `show pace TEAM LEG` or `show forecast LEG` |

The console counts teams, legs and lines from 1, and reads times as M:SS or H:MM:SS. A word that
begins with `#` starts a comment, so `group 2 35:00 2 #3` sends off only team 2. The console exits
with 1 if it turned any command down, and stops with 2 if it can't read or write.

## Put a mistake right

An entry that can't belong to the race, such as one for an unknown team, is **refused**. One that
contradicts other entries, or the race's **fastest pace**, is kept and **flagged**. In the console,
that pace is 2:00 per km. An entry is flagged in these cases:
- A team has two different times at one spot, a time that goes backward, or a pace that's too fast.
  The same time may be entered twice, but of two that differ, the later entry doesn't win.
- A runner was sent off after the teammate had arrived, or before any team could have.
- A team handed over **late**, which is after the cutoff or a group start, and no group start was
  entered for it. If the officials allowed that, change the cutoff. Where others were sent off,
  enter a group start for that team at the second that it arrived.

A runner is **disputed** while a flag names one of their lines, or the group start that they left
in. All the times that were entered for that runner are then unknown, until you correct or withdraw
the wrong line. The old line is struck out, and never erased.

If a watch was off, one **shift** moves all of its times. This one was started 20 seconds late:

```commands
race 2 10000 10000
time 1 1 5000 14:40
time 2 1 5000 15:40
shift 1 5000 +0:20
show road 1 5000
```

A shift corrects each line that it moves, so a later `correct` or `withdraw` needs the new number:

```output
line 1
line 2
moved 2
line 1 is now line 3
line 2 is now line 4
Road order at 5000 m of leg 1
place  team     time  gained
    1     1  0:15:00       -
    2     2  0:16:00       -
```

Flagged times move too. So do the group starts onto the next leg, if the checkpoint is an exchange,
and each of those lines counts once. Times that you enter afterwards are taken as typed. To undo a
shift, shift back by the same amount before you enter more times there.

## Look ahead

With a cutoff behind the leader, `show pace` has nothing to say until the leader is in. A
**forecast** estimates the cutoff before then, and at later exchanges too. A **plan** is the time
that a runner should take for a leg, and a leg's default plan is for the teams without their own. A
runner goes by their plan until they have two known points, such as their start and a checkpoint,
and then by their own pace. This race is halfway through its first leg:

```commands
race 3 10000 10000 10000
cutoff 1 behind 5:00
cutoff 2 behind 5:00
time 1 1 5000 15:00
time 2 1 5000 16:00
time 3 1 5000 18:00
show forecast 1
plan all 2 30:00
plan 3 2 34:00
show forecast 2
```

Team 3 is heading to miss the first cutoff by a minute. Its next runner is then expected to be sent
off at 35:00, and to miss the second by four:

```output
line 1
line 2
line 3
Forecast for leg 1: the cutoff is estimated at 0:35:00
 team  arrival   margin  pace
    1  0:30:00 +0:05:00  3:59 per km for 5000 m
    2  0:32:00 +0:03:00  3:47 per km for 5000 m
    3  0:36:00 -0:01:00  3:23 per km for 5000 m
Forecast for leg 2: the cutoff is estimated at 1:05:00
 team  arrival   margin  pace
    1  1:00:00 +0:05:00  3:29 per km for 10000 m
    2  1:02:00 +0:03:00  3:17 per km for 10000 m
    3  1:09:00 -0:04:00  2:59 per km for 10000 m
```

A cutoff is **firm** when it's fixed, or when it goes by an arrival that's known and no disputed
runner may have led. NOTES.md has the forecast's exact rules, and the other choices that were made
where the spec is silent.

## Call it from C

out/ekiden.h documents each call. In C, teams, legs and lines count from 0.

```c
#include <stdio.h>
#include "ekiden.h"

int main(void) {
  ekiden_Leg legs[] = {{.meters = 5000}, {.meters = 5000}};
  ekiden_BookOrRefusal made = ekiden_Book_new(1, (ekiden_LegSlice){legs, 2}, ekiden_usual_fastest_pace);
  if (made.kind != ekiden_BookOrRefusal_ok) return 1;
  ekiden_Book book = made.ok;

  int64_t late[] = {0};
  ekiden_Entry entries[] = {
    {.kind = ekiden_Entry_group_start, .group_start = {.leg = 1, .clock = 1000, .teams = {late, 1, 0}}},
    {.kind = ekiden_Entry_passing, .passing = {.team = 0, .at = {.leg = 0, .meters = 5000}, .clock = 1300}},
    {.kind = ekiden_Entry_passing, .passing = {.team = 0, .at = {.leg = 1, .meters = 5000}, .clock = 1900}},
  };
  for (int i = 0; i < 3; i++) {
    if (ekiden_Book_enter(&book, &entries[i]).kind != ekiden_IntOrRefusal_ok) return 1;
  }

  ekiden_Results results;
  ekiden_Book_results(&book, &results);
  ekiden_LegResultListOrRefusal rows = ekiden_Results_legs(&results, 0);
  if (rows.kind != ekiden_LegResultListOrRefusal_ok) return 1;
  ekiden_IntOrNone total = rows.ok.data[1].total;
  if (total.is_some) printf("%lld\n", (long long)total.value);  // 2200, which is 1300 + 900
  else puts("unknown");

  ekiden_drop_LegResultList(&rows.ok);
  ekiden_drop_Results(&results);
  ekiden_drop_Book(&book);
}
```

For a forecast, call `ekiden_Book_set_plan` and `ekiden_Results_forecast`. For a shift, call
`ekiden_Book_shift`, and `ekiden_Book_history` says which line replaced which. Results are a
snapshot, so ask for new ones after a change.

## Limits

**Some mistakes can't be detected.**
- A wrong time isn't flagged if it's plausible.
- A forgotten group start isn't flagged if the team came in before the exchange closed, or if the
  book has no cutoff or group start there. So a team that was left off the first of two group
  starts, and came in before the second, can go unnoticed with a total that's too short.

**A cutoff behind the leader goes by the first undisputed arrival in the book.**
- If the true leader's arrival hasn't been entered, the cutoff can come out too late. A pace is then
  too slow, and a late team can be ranked with no flag.
- That covers an arrival that was typed on an earlier leg, since only the earlier runner is then
  disputed.
- It also covers a forecast's cutoff that's firm and too late because the group start's runner is
  disputed. Say that the only team in was sent off at 35:00, and arrived at 36:00. The group start
  brings a cutoff 5:00 behind the leader forward to 35:00, but while the runner who was sent off is
  disputed, it's firm at 41:00.
- A disputed leader can hide a forgotten group start. If the leader is timed at both 15:00 and
  15:01, the cutoff goes by the next team, and a late team can lose its flag until that's put right.
- The entries can't say whether a disputed runner is in. So with such a cutoff, one disputed runner
  holds back everyone's pace on that leg. A forecast whose cutoff would be firm still gives its
  times and paces, but it's estimated and incomplete unless that team is known to have been sent
  off.

**A forecast assumes an even pace, so hills mislead it.**
- A runner whose climb is still to come will be later than it says. If the leader has the downhill
  still to come, the cutoff will be sooner.
- A pace to an estimated cutoff, or from an expected start, is no promise. An incomplete estimate
  has left out the teams with no expected arrival, so it may be too late.

**The book is only in memory.**
- Save your entries, corrections, withdrawals, shifts, cutoffs and plans, and replay them in order
  after a restart.
- Don't use a book from another thread while it's being changed.
- A call aborts if memory runs out, or if C passes an invalid `kind` or enum value.
- A time or a distance is at most 2,147,483,647, and a race has at most 2^30 legs.

## What's proved

These rules hold for every race and every book, for calls that return. Where they use a cutoff
behind the leader, it's the one that the book shows, with the limits above. The claims are on the
exported functions and in proved.stet.

**Keeping the book**
- A valid race, entry, correction, cutoff or plan is accepted and kept as given. A refused call
  changes nothing, and no line is ever erased.
- After a correction or a withdrawal, the results are as if the book had been right at first. The
  order of the entries doesn't matter, and nor do repeats. Only the flags' line numbers can differ.
- A shift moves all of its checkpoint's times by the amount given, and no other time, plan or fixed
  cutoff. Shifting straight back is always accepted, and restores the results in the same way.
- No call overflows, or indexes out of range.

**Totals and rankings**
- Every time that isn't struck out is shown as entered, unless its runner is disputed.
- A leg time is the runner's finish minus their start. A total is exactly the sum of the leg times
  so far, and is unknown just when one of them is. A group start that was entered never saves a team
  time.
- The standings use those totals, and the road order uses the race clock. A team's place is one more
  than the number of teams known to be faster, so equal times share a place.
- From the second leg on, a team's gain is how many fewer teams are ahead than at the start of the
  leg, of those whose times are known at both spots. An unknown time gives no place and no gain.

**Flags**
- What a flag says is true of the lines that it names. Every runner on them is disputed, and nobody
  is disputed without a flag.
- A disputed runner has no finish, leg time, place on the road, pace to run or expected arrival.
  Their team has no total and no place in the standings from that leg on.
- Among the undisputed times, no spot has two, and nobody beats the fastest pace by more than the
  clock's rounding.
- A group start is flagged if one of its teams has an earlier arrival there that isn't struck out,
  even a flagged one. The flag names the latest such arrival.
- A handover counts only if it's no later than the cutoff and the first group start that isn't
  impossibly early, or if a group start with no flag shows that the exchange was still open.

**Paces and forecasts**
- A pace to run is the slowest whole-second one that beats the cutoff with a second to spare. It's
  out of reach only if the fastest pace wouldn't do. Both are measured from the runner's furthest
  known point, or in a forecast with none, from their expected start.
- With a cutoff behind the leader, `Results.pace`, which is the call behind `show pace`, gives no
  pace to run, and calls none out of reach, while any runner on the leg is disputed or is in at an
  unknown time. Otherwise its pace is unknown only if a time that it needs is missing or disputed,
  or the runner may already be in.
- Whenever `Results.pace` gives a pace to run, the forecast has the same one, and the same cutoff,
  marked firm. Plans change nothing but the forecast.
- A forecast has a row for each team. A known finish is its arrival, and a margin is the cutoff
  minus the arrival.
- No forecast has a runner beat the fastest pace from their furthest known point, or with none, from
  their expected start.
- A forecast's cutoff is firm, estimated or unknown as NOTES.md says, given the expected arrivals.
  One behind the leader is never after a known group start.

## What's only tested

- It's only tested which lines a flag picks when several clash, and in what order the flags come. So
  it isn't proved that one slip doesn't flag all of a team's later times.
- It's only tested that a team isn't flagged for handing over between two group starts, or before
  one that was held back.
- For a runner who isn't in, the exact expected arrival is only tested, as is which plan it uses,
  and that it's given whenever it can be. The same goes for an expected start, and for giving a pace
  that only the forecast has. So it's only tested that an average pace uses no disputed time.
- The reason for a refusal, the order of teams that tie, the order of a shift's new lines, and the
  `seconds_per_km` of a pace that's out of reach are only tested. So are the console and the other C
  callers.

`stet prove` checks the proofs, and `stet test --scripts` runs the tests and this page's examples.
The tests include races of many shapes against a plain model (tests/model.tests), made-up races
whose true times are known, and books of random nonsense. A race of 2,000 teams and 400,000 entries
is run from C, and takes about 0.1 s and 60 MB. A forecast takes about 0.2 s for 200,000 teams on
ten legs.
