// What a book's entries add up to.

import ./entry { Line }
import ./flags { Flag, clashes_along_course }
import ./marks { standing_marks }
import ./race { Race, Seconds }
import ./refusal { Refusal }
import ./timings { Timings, is_total_of, total_of }

// The results as of one moment. Later entries don't change them, so ask the book again.
pub type Results { timings: Timings, flagged: List<Flag> }

// One runner's leg. A value that's none is unknown.
pub data LegResult {
  // On the race clock.
  start: Seconds?,
  finish: Seconds?,
  // The leg time.
  seconds: Int?,
  // The sum of the team's leg times, up to and including this one.
  total: Int?,
  // The runner left in a group start.
  was_sent_off: Bool,
  // The times that were entered for this runner are set aside, because of a flag.
  is_disputed: Bool,
}

pub fn Results.of(race: Race, lines: [Line]) -> Results {
  marks = standing_marks(lines)
  clashes = clashes_along_course(race, marks)
  Results { timings: Timings.of(race, marks, clashes), flagged: clashes.map(clash => clash.flag()) }
}

// Returns the impossible entries. Free the list with `ekiden_drop_FlagList`.
export fn Results.flags(self) -> List<Flag> { @flagged }

// Returns each of a team's legs, in order. Free the list with `ekiden_drop_LegResultList`.
export fn Results.legs(self, team: Int) -> List<LegResult> fails Refusal {
  claim succeeds == (0 <= team < @timings.race.team_count)
  claim if succeeds { result.size == @timings.race.legs.size }
  claim if succeeds {
    every leg, row in result {
      row.seconds == @timings.leg_time(team, leg) and runs_start_to_finish(row)
    }
  }

  claim if succeeds {
    every leg, row in result {
      is_total_of(row.total, result.map(each => each.seconds)[..leg + 1])
    }
  }

  @timings.race.check_team(team)
  times = @timings.leg_times(team, @timings.race.legs.size)
  rows = List.filled_by(times.size, leg => LegResult {
    start: @timings.start(team, leg),
    finish: @timings.finish(team, leg),
    seconds: times[leg],
    total: total_of(times[..leg + 1]),
    was_sent_off: @timings.was_sent_off(team, leg),
    is_disputed: @timings.is_disputed(team, leg),
  })

  prove rows.map(each => each.seconds) == times
  rows
}

spec fn runs_start_to_finish(row: LegResult) -> Bool {
  if row.start is some(start) and row.finish is some(finish) {
    row.seconds is some(seconds) and seconds == finish - start
  } else {
    row.seconds is none
  }
}
