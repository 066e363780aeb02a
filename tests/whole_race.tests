// Runs made-up races, in which the true leg times are known, and sees what the book makes of them.

import random
import ../ekiden { Book }
import ../src/entry { Entry }
import ./helpers { Setup, arrival, book_of, end_of, five_km, group_start, passing }
import ./plain_ranking { plain_ranking }

const team_count = 6
const leg_count = 3

// What really happened to a runner, and whether the book was told of the finish.
data Run { start: Int, seconds: Int, was_sent_off: Bool, is_timed: Bool }

// Returns the runs by leg and then by team. The times are coarse, so that ties are common.
fn run_race(edit rng: random.Rng, gap: Int) -> List<List<Run>> {
  var legs = List<List<Run>>(), arrivals = List.filled(team_count, 0)
  for _ in 0..leg_count {
    cutoff = (arrivals.min() else panic("there are teams")) + gap
    runs = arrivals.map(sash => Run {
      start: min(sash, cutoff),
      seconds: 800 + 100 * rng.below(6),
      was_sent_off: sash > cutoff or (sash == cutoff and sash > 0 and rng.below(2) == 0),
      is_timed: rng.below(10) > 0,
    })

    arrivals = runs.map(run => run.start + run.seconds)
    legs.push(runs)
  }

  legs
}

fn entries_for(legs: [List<Run>]) -> List<Entry> {
  var entries = List<Entry>()
  for leg, runs in legs {
    var sent_off = List<Int>()
    for team, run in runs {
      entries.push(passing(team, leg, 2500, i32(run.start + run.seconds / 2)))
      if run.is_timed {
        entries.push(arrival(team, leg, i32(run.start + run.seconds)))
      }

      if run.was_sent_off { sent_off.push(team) }
    }

    if sent_off.first() is some(team) {
      entries.push(group_start(leg, i32(runs[team].start), sent_off))
    }
  }

  entries
}

// The entries arrive in any order, and some are mistyped at first.
fn keep_book(edit rng: random.Rng, take entries: List<Entry>, gap: Int) -> Book {
  var book =
    book_of([], Setup { ..five_km, team_count, leg_count, cutoff: :behind_leader(i32(gap)) })
  rng.shuffle(edit entries)
  for entry in entries {
    typo = arrival(rng.below(team_count), rng.below(leg_count), i32(rng.below(4000)))
    match rng.below(4) {
      0 => _ = book.correct(book.enter(typo), entry)
      1 => {
        book.withdraw(book.enter(typo))
        _ = book.enter(entry)
      }
      else => _ = book.enter(entry)
    }
  }

  book
}

test "the book recovers what the runners really ran" (seed: u64) {
  var rng = random.new(seed)
  gap = 100 * rng.below(5)
  legs = run_race(edit rng, gap)
  results = keep_book(edit rng, entries_for(legs), gap).results()
  expect results.flags() == []

  unknown: List<Int?> = List.filled(team_count, none)
  var totals: List<Int?> = List.filled(team_count, 0)
  for leg, runs in legs {
    earlier_totals = if leg == 0 { unknown } else { copy totals }
    var starts = copy unknown, finishes = copy unknown
    for team, run in runs {
      has_start = leg == 0 or run.was_sent_off or legs[leg - 1][team].is_timed
      if has_start { starts[team] = run.start }
      if run.is_timed { finishes[team] = run.start + run.seconds }
      seconds: Int? = if has_start and run.is_timed { run.seconds } else { none }
      totals[team] = if seconds is none {
        none
      } else {
        totals[team].map(total => total + run.seconds)
      }

      row = results.legs(team)[leg]
      expect (row.seconds, row.total, row.was_sent_off) == (seconds, totals[team], run.was_sent_off)
    }

    expect results.standings(end_of(leg)) == plain_ranking(totals, earlier_totals)
    expect results.road_order(end_of(leg))
      == plain_ranking(finishes, if leg == 0 { unknown } else { starts })
  }
}
