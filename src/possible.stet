// What can't be true of a race, for claims to hold the flags to. None of this runs.

import ./clash { Clash }
import ./marks { Mark, Runner }
import ./race { Checkpoint, Race, start_of }
import ./timings { Timings }

// The team's runners went from one spot to the other with no group start on the way.
pub spec fn ran_through(marks: [Mark], team: Int, from: Checkpoint, to: Checkpoint) -> Bool {
  (from.leg, from.meters) < (to.leg, to.meters) and every mark in marks {
    not (mark.team == team and mark.at.meters == 0 and from.leg < mark.at.leg <= to.leg)
  }
}

// Even with the second that the clock may have dropped, it would take more than the fastest pace.
pub spec fn is_too_fast(race: Race, from: Checkpoint, clock: Int, mark: Mark) -> Bool {
  (mark.clock + 1 - clock) * 1000 <= race.best_millis(mark.at) - race.best_millis(from)
}

// Not even the fastest possible team could be at that spot by then.
pub spec fn is_too_soon(race: Race, mark: Mark) -> Bool { is_too_fast(race, start_of(0), 0, mark) }

// The clash's marks can't both be true, for the reason that it gives.
pub spec fn is_impossible(clash: Clash, race: Race, marks: [Mark]) -> Bool {
  mark = clash.mark
  if clash.other is some(other) {
    other.team == mark.team and match clash.problem {
      :two_times => other.at == mark.at and other.clock != mark.clock
      :out_of_order => ran_through(marks, mark.team, other.at, mark.at) and mark.clock < other.clock
      :too_fast => ran_through(marks, mark.team, other.at, mark.at)
        and is_too_fast(race, other.at, other.clock, mark)
      :already_arrived => is_start_after_arrival(race, other, mark)
      :left_out_of_group_start | :no_group_start | :sent_off_too_soon => false
    }
  } else {
    is_too_soon(race, mark)
      and clash.problem == if mark.at.meters == 0 { :sent_off_too_soon } else { :too_fast }
  }
}

// The team came in after the clash's group start, or after the cutoff, and wasn't sent off.
pub spec fn is_late_handover(clash: Clash, timings: Timings) -> Bool {
  mark = clash.mark
  is_arrival(timings.race, mark)
    and not is_sent_off(mark, timings)
    and if clash.other is some(start) {
      clash.problem is :left_out_of_group_start
        and start.at == start_of(mark.at.leg + 1)
        and start.clock < mark.clock
        and not is_too_soon(timings.race, start)
    } else {
      clash.problem is :no_group_start and match timings.race.legs[mark.at.leg].cutoff {
        :no_cutoff => false
        :at(clock) => mark.clock > clock
        :behind_leader(gap) => any leader: Mark {
          timings.has(leader)
            and not timings.disputed.has(leader.runner())
            and leader.at == mark.at
            and mark.clock > leader.clock + gap
        }
      }
    }
}

// A group start names the runner that this one was to hand over to.
spec fn is_sent_off(arrival: Mark, timings: Timings) -> Bool {
  any start: Mark {
    timings.has(start) and start.team == arrival.team and start.at == start_of(arrival.at.leg + 1)
  }
}

// The mark is at an exchange.
pub spec fn is_arrival(race: Race, mark: Mark) -> Bool {
  0 <= mark.at.leg < race.legs.size - 1 and mark.at.meters == race.legs[mark.at.leg].meters
}

// Nobody would have had to run too fast to reach this mark, from the gun or from an undisputed
// mark.
pub spec fn is_reachable(mark: Mark, race: Race, marks: [Mark], disputed: Set<Runner>) -> Bool {
  not is_too_soon(race, mark) and every earlier in marks {
    if earlier.team == mark.team
        and not disputed.has(earlier.runner())
        and ran_through(marks, mark.team, earlier.at, mark.at) {
      not is_too_fast(race, earlier.at, earlier.clock, mark)
    }
  }
}

// The runner was sent off, though the teammate had already arrived.
pub spec fn is_start_after_arrival(race: Race, arrival: Mark, start: Mark) -> Bool {
  arrival.team == start.team
    and is_arrival(race, arrival)
    and start.at == start_of(arrival.at.leg + 1)
    and arrival.clock < start.clock
}

// Each group start that's after one of its team's arrivals clashes with the latest of those,
// whatever other marks there are.
pub spec fn has_every_start_after_arrival(clashes: [Clash], race: Race, marks: [Mark]) -> Bool {
  every start in marks {
    every arrival in marks {
      if is_start_after_arrival(race, arrival, start) {
        any clash in clashes { names_start_after_arrival(clash, arrival, start) }
      }
    }
  }
}

// The clash is between this group start and this arrival, or a later one that's still before it.
pub spec fn names_start_after_arrival(clash: Clash, arrival: Mark, start: Mark) -> Bool {
  clash.problem is :already_arrived
    and clash.mark == start
    and clash.other is some(named)
    and named.team == arrival.team
    and named.at == arrival.at
    and arrival.clock <= named.clock < start.clock
}

// The undisputed marks can all be true at once, and no arrival contradicts a group start among
// them, not even one that's disputed.
pub spec fn is_possible(timings: Timings, marks: [Mark]) -> Bool {
  every mark in marks {
    if not timings.disputed.has(mark.runner()) {
      is_reachable(mark, timings.race, marks, timings.disputed)
        and every arrival in marks { not is_start_after_arrival(timings.race, arrival, mark) }
    }
  }
}

// A runner who has two times at one spot is disputed.
pub spec fn disputes_two_times(marks: [Mark], disputed: Set<Runner>) -> Bool {
  every later in 0..marks.size {
    every earlier in 0..later {
      if marks[earlier].team == marks[later].team and marks[earlier].at == marks[later].at {
        disputed.has(marks[later].runner())
      }
    }
  }
}

// The mark is a group start from the exchange at the end of `leg`, and isn't impossible by itself.
pub spec fn is_wave(start: Mark, timings: Timings, leg: Int) -> Bool {
  timings.has(start) and start.at == start_of(leg + 1) and not is_too_soon(timings.race, start)
}

// A group start shows that the exchange was still open only if no flag names it, and its runner
// really left without the sash.
spec fn vouches_for(start: Mark, arrival: Mark, timings: Timings) -> Bool {
  is_wave(start, timings, arrival.at.leg)
    and not timings.is_flagged_start(start)
    and not timings.has(Mark { team: start.team, at: arrival.at, clock: start.clock })
    and arrival.clock <= start.clock
}

// The exchange was still open when this team came in.
pub spec fn is_accounted_for(arrival: Mark, timings: Timings) -> Bool {
  is_on_time(arrival, timings) or any start: Mark { vouches_for(start, arrival, timings) }
}

// Neither a group start nor the cutoff came before this arrival.
pub spec fn is_on_time(arrival: Mark, timings: Timings) -> Bool {
  if any start: Mark {
    is_wave(start, timings, arrival.at.leg) and start.clock < arrival.clock
  } {
    return false
  }

  leg = timings.race.legs.get(arrival.at.leg) else return false
  match leg.cutoff {
    :no_cutoff => true
    :at(clock) => arrival.clock <= clock
    :behind_leader(gap) => every rival: Mark {
      if timings.has(rival)
          and rival.at == arrival.at
          and not timings.disputed.has(rival.runner()) {
        arrival.clock <= rival.clock + gap
      }
    }
  }
}

// The book takes this arrival as the start of the team's next leg.
pub spec fn is_handover(mark: Mark, timings: Timings) -> Bool {
  timings.has(mark)
    and is_arrival(timings.race, mark)
    and not timings.disputed.has(mark.runner())
    and not is_sent_off(mark, timings)
}

pub spec fn has_no_late_handover(timings: Timings) -> Bool {
  every mark: Mark {
    if is_handover(mark, timings) { is_accounted_for(mark, timings) }
  }
}
