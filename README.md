# Ekiden Race Time Book

A library for C that keeps a correctable record of a road relay. Your program keeps the stopwatch
and the display, and enters checkpoint times, group starts and corrections. The library gives back
leg times, flags on impossible entries, road order, true standings, places gained, and the pace
needed to hand over the sash before the cutoff.

## Try it

    stet release ekiden.stet --lib c -o out
    cc -O2 -iquote out hosts/c/timebook.c out/libekiden.a -pthread -o out/timebook
    out/timebook < hosts/c/race.txt

In that race, team 3's second runner is sent off two minutes before the sash arrives:

    Road order at 5000 m of leg 2
    place  team     time  gained
        1     1  0:45:10       0
        2     3  0:49:30      +1
        3     2  0:50:00      -1
    Standings at 5000 m of leg 2
    place  team     time  gained
        1     1  0:45:10       0
        2     2  0:50:00       0
        3     3  0:51:30       0

This console counts teams, legs and lines from 1, and reads times as M:SS or H:MM:SS. It exits with
1 if it turned any command down.

| To | Type |
|-|-|
| Set up | `race TEAMS METERS...`, with a length for each leg |
| Set the cutoff at a leg's end | `cutoff LEG at TIME`, `cutoff LEG behind TIME` or `cutoff LEG none` |
| Enter | `time TEAM LEG METERS TIME`, or `group LEG TIME TEAM...` with the leg that's starting |
| Put right | `correct LINE time ...`, `correct LINE group ...` or `withdraw LINE` |
| Look | `show flags`, `show legs TEAM`, `show road LEG METERS`, `show standings LEG METERS` or `show pace TEAM LEG` |

## Call it from C

out/ekiden.h documents each call. Teams, legs and lines count from 0. Times are whole seconds on one
race clock, which starts with the first leg. A checkpoint is any distance into a leg, and the leg's
full length is its exchange or the finish.

```c
#include <stdio.h>
#include "ekiden.h"

int main(void) {
  ekiden_Leg legs[] = {{.meters = 5000}, {.meters = 5000}};
  ekiden_BookOrRefusal made = ekiden_Book_new(1, (ekiden_LegSlice){legs, 2}, ekiden_usual_fastest_pace);
  if (made.kind != ekiden_BookOrRefusal_ok) return 1;
  ekiden_Book book = made.ok;

  int64_t late[] = {0};
  ekiden_Entry entries[] = {
    {.kind = ekiden_Entry_group_start, .group_start = {.leg = 1, .clock = 1000, .teams = {late, 1, 0}}},
    {.kind = ekiden_Entry_passing, .passing = {.team = 0, .at = {.leg = 0, .meters = 5000}, .clock = 1300}},
    {.kind = ekiden_Entry_passing, .passing = {.team = 0, .at = {.leg = 1, .meters = 5000}, .clock = 1900}},
  };
  for (int i = 0; i < 3; i++) {
    if (ekiden_Book_enter(&book, &entries[i]).kind != ekiden_IntOrRefusal_ok) return 1;
  }

  ekiden_Results results;
  ekiden_Book_results(&book, &results);
  ekiden_LegResultListOrRefusal rows = ekiden_Results_legs(&results, 0);
  if (rows.kind != ekiden_LegResultListOrRefusal_ok) return 1;
  ekiden_IntOrNone total = rows.ok.data[1].total;
  if (total.is_some) printf("%lld\n", (long long)total.value);  // 2200, which is 1300 + 900
  else puts("unknown");

  ekiden_drop_LegResultList(&rows.ok);
  ekiden_drop_Results(&results);
  ekiden_drop_Book(&book);
}
```

The book is only in memory, so save your entries and replay them after a restart. Results are a
snapshot, so ask for new ones after a change. Don't use a book from another thread while it's being
changed.

An entry that can't belong to the race, such as one for an unknown team, is **refused**. One that
contradicts other entries or the fastest possible pace is kept and **flagged**, and its times are
unknown until the contradiction is put right. The flags are for:
- two different times at one spot, a time that goes backward, or a pace that's too fast
- a runner who was sent off after the teammate had arrived
- a handover after the cutoff, or after a group start, with no group start entered for that team.
  If the officials allowed it, change the cutoff. Where others were sent off, enter a group start
  for that team at the second that it arrived.

## What's proved

- A leg time is the runner's finish minus their start, which is the gun, their group start or the
  teammate's finish. A total is exactly the sum of the leg times so far, and is unknown just when one
  of them is.
- Every start, finish and road-order time that's shown was entered for that team and spot, on a line
  that still stands, apart from the gun at 0. That no entered time or group start is overlooked is
  only tested.
- The standings at the end of a leg use those totals. In the standings and the road order, each team
  appears once, in order of place, and its place is one more than the number of teams known to be
  faster. A team whose time is unknown has no place and no gain.
- A correction or a withdrawal strikes out just one line, and erases nothing. A refused one, or a
  refused entry or cutoff, changes nothing.
- Given a cutoff and where a runner was last timed, the pace is the slowest whole-second one that
  arrives with a second to spare. Finding that cutoff and that spot is only tested.
- No call overflows, or indexes out of range. One can still abort if memory runs out, or if C passes
  an invalid `kind` or enum value, which is checked at run time.

## What's only tested

Which entries are flagged, that flagged times are set aside, that a group start never saves a team
time, the number of places gained, standings partway through a leg, and the C callers. The tests
include made-up races whose true times are known, books of random nonsense, and a race of 2,000
teams and 400,000 entries, which takes about 0.1 s and 70 MB.

A wrong time that's plausible can't be detected. NOTES.md has the choices made where the spec is
silent.
