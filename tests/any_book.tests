// What has to hold whatever the timekeepers type, most of which here is nonsense.

import random
import ../src/entry { Entry }
import ../src/race { Meters }
import ./helpers { Setup, end_of, five_km, group_start, passing, results_of }

// The times are near to what's possible, so that some entries clash and some don't.
fn random_entries(seed: u64) -> List<Entry> {
  var rng = random.new(seed)
  List.filled_by(rng.below(12), _ => {
    leg = rng.below(3)
    slack = 100 * rng.below(9) - 100
    if leg > 0 and rng.below(4) == 0 {
      group_start(leg, i32(leg * 900 + slack), [rng.below(2), rng.below(2)])
    } else {
      meters: Meters = if rng.below(3) == 0 { 2500 } else { 5000 }
      passing(rng.below(2), leg, meters, i32(leg * 900 + meters * 120 / 1000 + slack))
    }
  })
}

fn each_setup() -> Setup {
  Setup { ..five_km, team_count: 2, cutoff: each(:no_cutoff, :at(1700), :behind_leader(300)) }
}

test "no leg is impossibly fast, and being sent off never saves time" (seed: u64) {
  results = results_of(random_entries(seed), each_setup())
  for team in 0..2 {
    for leg in results.legs(team) {
      if leg.seconds is some(seconds) { expect seconds >= 600 }
      if leg.total is some(total) { expect leg.finish is some(finish) and total >= finish }
    }
  }
}

test "no result rests on a flagged line" (seed: u64) {
  entries = random_entries(seed)
  results = results_of(entries, each_setup())
  flags = results.flags()
  for line in flags.map(flag => flag.line) + flags.filter_map(flag => flag.other_line) {
    match entries[line] {
      :passing(time) => {
        for ranking in [results.standings(time.at), results.road_order(time.at)] {
          expect ranking.rows.any(row => row.team == time.team and row.place is none)
        }
      }
      :group_start(start) => {
        for team in start.teams { expect results.legs(team)[start.leg].start is none }
      }
    }
  }
}

test "without a flag, every time that was entered is used" (seed: u64) {
  entries = random_entries(seed)
  results = results_of(entries, each_setup())
  if not results.flags().is_empty() { return }
  for entry in entries {
    match entry {
      :passing(time) => {
        rows = results.road_order(time.at).rows
        expect rows.any(row => row.team == time.team and row.seconds == Int(time.clock))
      }
      :group_start(start) => {
        for team in start.teams { expect results.legs(team)[start.leg].start == start.clock }
      }
    }
  }
}

test "the order of the entries doesn't matter" (seed: u64) {
  entries = random_entries(seed)
  setup = each_setup()
  forward = results_of(entries, setup)
  backward = results_of(entries.reversed(), setup)
  expect forward.flags().map(flag => flag.problem) == backward.flags().map(flag => flag.problem)
  for team in 0..2 {
    expect forward.legs(team) == backward.legs(team)
    for leg in 0..3 {
      expect forward.pace(team, leg) == backward.pace(team, leg)
      expect forward.standings(end_of(leg)) == backward.standings(end_of(leg))
    }
  }
}
