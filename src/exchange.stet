// The cutoff at the exchange that ends a leg, and the teams that came in after it.

import ./flags { Clash }
import ./marks { Mark }
import ./race { start_of }
import ./timings { Timings }

// Returns the cutoff on the race clock, going by the arrivals that are known.
pub fn cutoff_clock(timings: Timings, leg: Int) -> Int? {
  require 0 <= leg < timings.race.legs.size

  match timings.race.legs[leg].cutoff {
    :no_cutoff => none
    :at(clock) => Int(clock)
    :behind_leader(gap) => {
      arrivals = timings.race.teams().filter_map(team => timings.finish(team, leg))
      Int(try arrivals.min()) + gap
    }
  }
}

// Returns the last group start from the exchange, which may send runners off in several waves.
pub fn last_group_start(timings: Timings, leg: Int) -> Mark? {
  require 0 <= leg < timings.race.legs.size

  starts = timings.race.teams().filter_map(team => timings.entered(team, start_of(leg + 1)))
  starts.max_by(start => start.clock)
}

// Finds the handovers that were made after the next runner should have left. If such a team was
// sent off and nobody entered that, its total would come out too short.
pub fn late_handovers(timings: Timings) -> List<Clash> {
  var clashes = List<Clash>()
  for leg in 0..timings.race.legs.size - 1 {
    // When the runners really left counts for more than when they were due to.
    group_start = last_group_start(timings, leg)
    closed: Int? = if group_start is some(start) {
      Int(start.clock)
    } else {
      cutoff_clock(timings, leg)
    }

    deadline = closed else continue
    for team in timings.race.teams() {
      if timings.was_sent_off(team, leg + 1) or timings.is_disputed(team, leg) { continue }
      if timings.entered(team, timings.race.end_of(leg)) is some(mark) and mark.clock > deadline {
        clashes.push(Clash {
          problem: if group_start is none { :no_group_start } else { :left_out_of_group_start },
          mark,
          other: group_start,
        })
      }
    }
  }

  clashes
}
