# Ekiden Race Time Book

A library for C that keeps a correctable record of a road relay. Your program keeps the stopwatch
and the display, and enters checkpoint times, group starts and corrections. The library gives back
leg times, flags on impossible entries, road order, true standings, places gained, and the pace
needed to hand over the sash before the cutoff. It also forecasts each exchange.

## Try it

    stet release ekiden.stet --lib c -o out
    cc -O2 -iquote out hosts/c/timebook.c out/libekiden.a -pthread -o out/timebook
    out/timebook < hosts/c/race.txt

In that race, team 3's second runner is sent off two minutes before the sash arrives:

    Road order at 5000 m of leg 2
    place  team     time  gained
        1     1  0:45:10       0
        2     3  0:49:30      +1
        3     2  0:50:00      -1
    Standings at 5000 m of leg 2
    place  team     time  gained
        1     1  0:45:10       0
        2     2  0:50:00       0
        3     3  0:51:30       0

This console counts teams, legs and lines from 1, and reads times as M:SS or H:MM:SS. It exits with
1 if it turned any command down, and stops with 2 if it can't read or write.

| To | Type |
|-|-|
| Set up | `race TEAMS METERS...`, with a length for each leg |
| Set the cutoff at a leg's end | `cutoff LEG at TIME`, `cutoff LEG behind TIME` or `cutoff LEG none` |
| Plan a runner's time | `plan TEAM LEG TIME`, with `all` as the team for the leg's default, and `none` as the time to clear it |
| Enter | `time TEAM LEG METERS TIME`, or `group LEG TIME TEAM...` with the leg that's starting |
| Put right | `correct LINE time ...`, `correct LINE group ...` or `withdraw LINE` |
| Move all of a checkpoint's times | `shift LEG METERS +TIME` for later, or `shift LEG METERS -TIME` for earlier |
| Look | `show flags`, `show legs TEAM`, `show road LEG METERS`, `show standings LEG METERS`, `show pace TEAM LEG` or `show forecast LEG` |

## Look ahead

With a cutoff behind the leader, `show pace` has nothing to say until the leader is in. A forecast
estimates the cutoff before then, and at later exchanges too. Halfway through the first leg:

    race 3 10000 10000 10000
    cutoff 1 behind 5:00
    cutoff 2 behind 5:00
    time 1 1 5000 15:00
    time 2 1 5000 16:00
    time 3 1 5000 18:00
    show forecast 1
    plan all 2 30:00
    plan 3 2 34:00
    show forecast 2

Team 3 is heading to miss the first cutoff by a minute. Its next runner is then expected to be sent
off at 35:00, and to miss the second by four:

    Forecast for leg 1: the cutoff is estimated at 0:35:00
     team  arrival   margin  pace
        1  0:30:00 +0:05:00  3:59 per km for 5000 m
        2  0:32:00 +0:03:00  3:47 per km for 5000 m
        3  0:36:00 -0:01:00  3:23 per km for 5000 m
    Forecast for leg 2: the cutoff is estimated at 1:05:00
     team  arrival   margin  pace
        1  1:00:00 +0:05:00  3:29 per km for 10000 m
        2  1:02:00 +0:03:00  3:17 per km for 10000 m
        3  1:09:00 -0:04:00  2:59 per km for 10000 m

**A forecast assumes an even pace, so hills mislead it.** A runner whose climb is still to come will
be later than it says. If the leader has the downhill still to come, the cutoff will be sooner. A
pace to an estimated cutoff, or from an expected start, is no promise.

A runner goes by their plan until they have two known points, such as their start and a checkpoint,
and then by their own pace. An incomplete estimate has left out teams with no expected arrival, so
it may be too late. A forecast is never a result, and NOTES.md has its exact rules. From C, call
`ekiden_Book_set_plan` and `ekiden_Results_forecast`.

## Put a watch right

If a watch was off, one shift moves all of its times. This one was started 20 seconds late:

    race 3 10000 10000
    time 1 1 5000 14:40
    time 2 1 5000 15:40
    time 3 1 5000 17:40
    shift 1 5000 +0:20
    show road 1 5000

After the three line numbers, that prints:

    moved 3
    line 1 is now line 4
    line 2 is now line 5
    line 3 is now line 6
    Road order at 5000 m of leg 1
    place  team     time  gained
        1     1  0:15:00       -
        2     2  0:16:00       -
        3     3  0:18:00       -

Flagged times move too. So do the group starts onto the next leg, if the checkpoint is an exchange,
and each counts as one entry. Plans and fixed cutoffs stay, and times that you enter afterwards are
taken as typed. To undo a shift, shift back by the same amount before you enter more times there.

**A shift gives the times that it moves new line numbers,** as a correction does. The console lists
them in the order of the old numbers, and a later `correct` or `withdraw` needs the new one. From C,
call `ekiden_Book_shift`, and `ekiden_Book_history` says which line replaced which.

## Call it from C

out/ekiden.h documents each call. Teams, legs and lines count from 0. Times are whole seconds on one
race clock, which starts with the first leg. A checkpoint is any distance into a leg, and the leg's
full length is its exchange or the finish.

```c
#include <stdio.h>
#include "ekiden.h"

int main(void) {
  ekiden_Leg legs[] = {{.meters = 5000}, {.meters = 5000}};
  ekiden_BookOrRefusal made = ekiden_Book_new(1, (ekiden_LegSlice){legs, 2}, ekiden_usual_fastest_pace);
  if (made.kind != ekiden_BookOrRefusal_ok) return 1;
  ekiden_Book book = made.ok;

  int64_t late[] = {0};
  ekiden_Entry entries[] = {
    {.kind = ekiden_Entry_group_start, .group_start = {.leg = 1, .clock = 1000, .teams = {late, 1, 0}}},
    {.kind = ekiden_Entry_passing, .passing = {.team = 0, .at = {.leg = 0, .meters = 5000}, .clock = 1300}},
    {.kind = ekiden_Entry_passing, .passing = {.team = 0, .at = {.leg = 1, .meters = 5000}, .clock = 1900}},
  };
  for (int i = 0; i < 3; i++) {
    if (ekiden_Book_enter(&book, &entries[i]).kind != ekiden_IntOrRefusal_ok) return 1;
  }

  ekiden_Results results;
  ekiden_Book_results(&book, &results);
  ekiden_LegResultListOrRefusal rows = ekiden_Results_legs(&results, 0);
  if (rows.kind != ekiden_LegResultListOrRefusal_ok) return 1;
  ekiden_IntOrNone total = rows.ok.data[1].total;
  if (total.is_some) printf("%lld\n", (long long)total.value);  // 2200, which is 1300 + 900
  else puts("unknown");

  ekiden_drop_LegResultList(&rows.ok);
  ekiden_drop_Results(&results);
  ekiden_drop_Book(&book);
}
```

The book is only in memory, so save your entries, shifts, cutoffs and plans, and replay them in order
after a restart. Results are a snapshot, so ask for new ones after a change. Don't use a book from
another thread while it's being changed.

An entry that can't belong to the race, such as one for an unknown team, is **refused**. One that
contradicts other entries or the fastest possible pace is kept and **flagged**, and its times are
unknown until the contradiction is put right. The flags are for:
- two different times at one spot, a time that goes backward, or a pace that's too fast
- a runner who was sent off after the teammate had arrived, or before any team could have
- a handover after the cutoff, or after a group start, with no group start entered for that team.
  If the officials allowed it, change the cutoff. Where others were sent off, enter a group start
  for that team at the second that it arrived.

A cutoff behind the leader goes by the first undisputed arrival in the book, which has two limits:
- **A disputed leader can hide a forgotten group start.** If the leader is timed at both 15:00 and
  15:01, the cutoff goes by the next team. A late team can then lose its flag and be ranked, until
  the leader's time is put right.
- **A pace is too slow if the true leader's arrival hasn't been entered,** since the cutoff comes
  out too late. That covers an arrival that was typed on an earlier leg. It also covers a forecast's
  cutoff that's firm and too late because the group start's runner is disputed.

The entries can't say whether a disputed runner is in. So with a cutoff behind the leader, **one
disputed runner holds back everyone's pace on that leg until it's put right.** A forecast whose
cutoff would be firm still gives its times and paces. But it's marked as estimated and incomplete,
unless that runner's team counts as sent off.

## What's proved

These hold for every race and every book, for calls that return. The claims are on the exported
functions and in proved.stet. src/possible.stet defines what's impossible or late,
src/expected.stet what a forecast promises, and src/shift.stet what a shift does.

A runner is **disputed** while a flag names one of their lines, or the group start that they left
in. Wherever these rules use a cutoff behind the leader, it goes by the first undisputed arrival in
the book, though a group start can bring a forecast's forward. So if the true leader's time is
missing or disputed, that cutoff can be too late, and a late team can be ranked with no flag.

- **The book.** A valid race, entry, correction, cutoff or plan is accepted and kept as given. A
  refused call changes nothing. A correction or a withdrawal strikes out just one line, and erases
  nothing.
- **Corrections.** After a correction, the legs, rankings, paces, forecasts and flags are as if the
  right entry had been made at first, and after a withdrawal, as if the line had never been written.
  The order of the entries doesn't matter, and nor do repeats. Only the line numbers in flags can
  differ.
- **A shift** moves every time that stands at its checkpoint by the amount given, with the group
  starts from there if it's an exchange, and no other time, plan or fixed cutoff. It erases nothing,
  and its count is the number of lines that it replaced. It's refused, and changes nothing, just
  when the checkpoint is off the course or has nothing to move, the amount is zero, or a time would
  go below zero or past the clock's limit.
- **Shifting straight back** is always accepted, and restores the legs, rankings, paces, forecasts
  and flags. Only the line numbers in flags can differ.
- **Entries are used.** Every time and group start that isn't struck out is shown as entered, unless
  its runner is disputed. No other start, finish or road-order time is shown, apart from the gun.
- **Legs and totals.** A leg time is the runner's finish minus their start, which is the gun, their
  group start or the teammate's finish. A total is exactly the sum of the leg times so far, and is
  unknown just when one of them is. It's never less than the race clock at that finish, so a group
  start that was entered never saves a team time.
- **Rankings.** The standings use those totals, plus the current runner's time if it's partway
  through a leg. In the standings and the road order, each team appears once, in order of place, and
  its place is one more than the number of teams known to be faster. From the second leg on, its
  gain is how many fewer teams are ahead than at the start of the leg, counting those whose times
  are known at both spots. A team whose time is unknown has no place and no gain.
- **Flags have a cause.** What a flag says is true of the lines that it names, at the race's own
  fastest pace and cutoffs. A leader whose time is disputed makes nobody late.
- **A flagged line gives no result.** Every runner on it is disputed, and nobody is disputed without
  a flag. A disputed runner has no finish, leg time, road-order place or pace to run, and their team
  has no total and no place in the standings from that leg on.
- **Nothing impossible is shown.** Among the undisputed times, no spot has two, and nobody beats the
  fastest pace by more than the clock's rounding. Nobody is anywhere before the fastest possible
  team could be, even after a group start.
- **A group start is flagged if one of its teams had already arrived** by any time that stands at
  that exchange, flagged or not. The flag names the team's latest such arrival.
- **A handover counts only if the book shows that the exchange was still open.** The exchange closes
  at the cutoff or the first group start, whichever is earlier, ignoring starts that are impossibly
  early. But a later group start can keep it open until then, if it has no flag and names a team
  that didn't arrive in that very second. So a team that was left off the first of two group starts
  can go unnoticed, with a total that's too short.
- **The pace** that `Results.pace` gives runs from the runner's furthest time to the leg's cutoff,
  and is the slowest whole-second one that arrives with a second to spare. It's out of reach only if
  the race's fastest pace wouldn't do. With a cutoff behind the leader, there's no pace to run, and
  none is out of reach, while any runner on the leg is disputed or is in at an unknown time.
  Otherwise it's unknown only if a time that it needs is missing or disputed, or the runner may
  already be in.
- **Plans change no result:** no leg time, total, place, flag or pace from `Results.pace`.
- **A forecast** has a row for each team, in order. A known finish is its arrival, and a margin is
  the cutoff minus the arrival.
- **A forecast's cutoff** is firm if it's fixed. One behind the leader goes by the first known
  arrival, and until then is estimated from the earliest expected arrival. It's unknown just when
  there's neither, or a team is in at an unknown time and wasn't sent off. Otherwise a known arrival
  makes it firm, unless a runner on the leg is disputed and their team wasn't sent off. Then it's
  estimated, and the forecast is incomplete. A team in a group start counts as sent off only while
  the runner who left in it isn't disputed.
- **A forecast's cutoff behind the leader is never after a known group start.** Once an arrival is
  known, any such cutoff is the gap after the first, or the earliest undisputed start of a runner
  who was sent off there, whichever is earlier. That runner's team is never given time to spare.
- **No forecast has a runner beat the fastest pace,** in its arrival or its pace to run. That's
  measured from the runner's furthest known point, or with none, from their expected start. It also
  holds from a known start, to within the clock's rounding.
- **A disputed runner has no forecast** of an arrival, a margin or a pace to run. Nor does the next
  runner, until they have a known point.
- **A forecast's pace,** where it gives one, is the slowest whole-second one that beats the expected
  cutoff with a second to spare. Whenever `Results.pace` gives a pace to run, the forecast has the
  same one, and the same cutoff, marked firm.
- **No call overflows,** or indexes out of range. One can still abort if memory runs out, or if C
  passes an invalid `kind` or enum value, which is checked at run time.

## What's only tested

- Which lines a flag picks when several clash, and the order of the flags. So it's only tested that
  one slip doesn't flag all of a team's later times.
- That a team isn't flagged for handing over between two waves, or before a start that was held
  back.
- The exact expected arrival of a runner who isn't in, which plan it uses, and that it's given
  whenever it can be. The same goes for an expected start, and for giving a pace that only the
  forecast has. So it's only tested that an average pace uses no disputed time.
- The reason that's given for a refusal, the order of teams that tie, the order of a shift's new
  lines, the `seconds_per_km` of a pace that's out of reach, and the C callers.

The tests include races of many shapes against a plain model (tests/model.tests), made-up races
whose true times are known, and books of random nonsense. A race of 2,000 teams and 400,000 entries
is run from C, and takes about 0.1 s and 60 MB. A forecast works through every team on each leg up
to its own, and takes about 0.2 s for 200,000 teams on ten legs.

A wrong time that's plausible can't be detected. Nor can a forgotten group start, if the team came
in before the exchange closed, or the book has no cutoff or group start there. NOTES.md has the
choices made where the spec is silent.
