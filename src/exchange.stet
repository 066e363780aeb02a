// The cutoff at the exchange that ends a leg, and the teams that came in after it.

import ./clash { Clash, is_flagged }
import ./group_starts { is_early_start }
import ./marks { Mark, Runner }
import ./possible {
  has_no_late_handover, is_accounted_for, is_handover, is_late_handover, is_on_time, is_wave,
}
import ./timings { Timings }

// Returns the cutoff that flags and `Results.pace` go by, on the race clock. One behind the leader
// follows the known arrivals alone, unlike the forecast's, which a group start can bring forward.
pub fn cutoff_for_results(timings: Timings, leg: Int) -> Int? {
  require 0 <= leg < timings.race.legs.size
  claim if result is some(clock) {
    is_cutoff_for_results(timings, leg, clock)
  } else {
    match timings.race.legs[leg].cutoff {
      :no_cutoff => true
      :at(_) => false
      :behind_leader(_) => every team in 0..timings.race.team_count {
        timings.finish(team, leg) is none
      }
    }
  }

  match timings.race.legs[leg].cutoff {
    :no_cutoff => none
    :at(clock) => Int(clock)
    :behind_leader(gap) => {
      arrivals = timings.race.teams().filter_map(team => timings.finish(team, leg))
      Int(try arrivals.min()) + gap
    }
  }
}

// Returns the group starts from the exchange, which may send runners off in several waves. One
// that's impossibly early says nothing about when the exchange closed.
fn waves(timings: Timings, leg: Int) -> List<Mark> {
  require 0 <= leg < timings.race.legs.size
  claim every start: Mark { result.has(start) == is_wave(start, timings, leg) }

  timings.group_starts(leg + 1).filter(start => not is_early_start(timings.race, start))
}

// Flags the late handovers and sets them aside. It takes the exchanges in order, since a flag at
// one can dispute the leader at the next.
pub fn set_aside_late_handovers(edit timings: Timings) -> List<Clash> {
  proved require timings.uses_all()
  claim timings.follows(old timings, result) and timings.uses_all()
  claim every clash in result {
    timings.has_marks_of(clash) and is_late_handover(clash, timings)
  }

  claim has_no_late_handover(timings)

  var clashes = List<Clash>()
  for leg in 0..timings.race.legs.size - 1 {
    invariant timings.follows(old timings, clashes) and timings.uses_all()
    invariant every clash in clashes {
      clash.mark.at.leg < leg and timings.has_marks_of(clash) and is_late_handover(clash, timings)
    }

    invariant every mark: Mark {
      if mark.at.leg < leg and is_handover(mark, timings) { is_accounted_for(mark, timings) }
    }

    clashes += set_aside_late_handovers_at(edit timings, leg)
  }

  clashes
}

fn set_aside_late_handovers_at(edit timings: Timings, leg: Int) -> List<Clash> {
  require 0 <= leg < timings.race.legs.size - 1
  proved require timings.uses_all()
  claim timings.follows(old timings, result) and timings.uses_all()
  claim every clash in result {
    clash.mark.at.leg == leg and timings.has_marks_of(clash) and is_late_handover(clash, timings)
  }

  claim every mark: Mark {
    if mark.at.leg == leg and is_handover(mark, timings) { is_accounted_for(mark, timings) }
  }

  // Nothing changes at the exchanges before this one.
  claim every runner: Runner {
    if runner.leg < leg {
      timings.disputed.has(runner) == (old timings).disputed.has(runner)
    }
  }

  claim every start: Mark {
    if start.at.leg <= leg {
      timings.is_flagged_start(start) == (old timings).is_flagged_start(start)
    }
  }

  late = late_handovers(timings, leg)

  // `set_aside` visits every runner in the book, even with no clashes. Doing that at each exchange
  // would make the time grow with the square of the number of legs.
  if not late.is_empty() { timings.set_aside(late) }
  late
}

// Finds the handovers that were made after the next runner should have left. If such a team was
// sent off and nobody entered that, its total would come out too short.
fn late_handovers(timings: Timings, leg: Int) -> List<Clash> {
  require 0 <= leg < timings.race.legs.size - 1
  proved require timings.uses_all()
  claim every clash in result {
    clash.mark.at.leg == leg and timings.has_marks_of(clash) and is_late_handover(clash, timings)
  }

  // Nobody is late for the cutoff if the leader is flagged too.
  claim every clash in result {
    if clash.other is none {
      cutoff_for_results(timings, leg) is some(cutoff)
        and every each in result { each.mark.clock > cutoff }
    }
  }

  claim every mark: Mark {
    if mark.at.leg == leg and is_handover(mark, timings) {
      if result.is_empty() {
        is_accounted_for(mark, timings)
      } else {
        is_flagged(mark, result) or is_on_time(mark, timings)
      }
    }
  }

  arrivals = handovers(timings, leg)
  closing = closing_of(timings, leg, arrivals) else return []
  arrivals.filter_map(arrival => closing.clash_with(arrival))
}

// When an exchange closed, which is at `closing_start` or `cutoff`, whichever is earlier.
data Closing {
  // The first group start. One that's flagged may be right, so it closes the exchange too.
  closing_start: Mark?,
  cutoff: Int?,
  // The group start that would have kept the exchange open, if no team had come in after it. It's
  // about to be flagged for leaving that team out, so it excuses nobody.
  overrun_start: Mark?,
}

// Decides when the exchange closed. Returns none if a group start kept it open for all of
// `arrivals`, since when the runners really left counts for more than when they were due to.
fn closing_of(timings: Timings, leg: Int, arrivals: [Mark]) -> Closing? {
  require 0 <= leg < timings.race.legs.size

  starts = waves(timings, leg)
  open_until =
    starts.filter(start => can_keep_open(timings, leg, start)).max_by(start => start.clock)
  if open_until is some(start) and arrivals.all(arrival => arrival.clock <= start.clock) {
    return none
  }

  Closing {
    closing_start: starts.min_by(start => start.clock),
    cutoff: cutoff_for_results(timings, leg),
    overrun_start: open_until,
  }
}

// Whether a group start can show that the exchange was open until then. One that's flagged may be
// wrong, and one at the very second that its team arrived may just record a handover that the
// officials allowed.
fn can_keep_open(timings: Timings, leg: Int, start: Mark) -> Bool {
  require 0 <= leg < timings.race.legs.size

  not timings.is_flagged_start(start)
    and not timings.has(Mark { ..start, at: timings.race.end_of(leg) })
}

// Says what a handover was late for, if anything. The overrun start is tried first, since it has to
// be flagged.
fn Closing.clash_with(self, arrival: Mark) -> Clash? {
  if @overrun_start is some(start) and start.clock < arrival.clock {
    Clash { problem: :left_out_of_group_start, mark: arrival, other: start }
  } else if @closing_start is some(start) and start.clock < arrival.clock {
    Clash { problem: :left_out_of_group_start, mark: arrival, other: start }
  } else if @cutoff is some(clock) and clock < arrival.clock {
    Clash { problem: :no_group_start, mark: arrival, other: none }
  } else {
    none
  }
}

// Returns the arrivals that the book would take as the start of the team's next leg.
fn handovers(timings: Timings, leg: Int) -> List<Mark> {
  require 0 <= leg < timings.race.legs.size - 1
  proved require timings.uses_all()
  claim every mark: Mark {
    result.has(mark) == (mark.at.leg == leg and is_handover(mark, timings))
  }

  var arrivals = List<Mark>()
  for team in 0..timings.race.team_count {
    invariant every mark: Mark {
      arrivals.has(mark) == (mark.team < team and mark.at.leg == leg and is_handover(mark, timings))
    }

    if timings.was_sent_off(team, leg + 1) or timings.is_disputed(team, leg) { continue }
    if timings.entered(team, timings.race.end_of(leg)) is some(mark) { arrivals.push(mark) }
  }

  arrivals
}

// The clock is the leg's fixed cutoff, or is its gap behind the first arrival that's known.
pub spec fn is_cutoff_for_results(timings: Timings, leg: Int, clock: Int) -> Bool {
  if not 0 <= leg < timings.race.legs.size { return false }
  match timings.race.legs[leg].cutoff {
    :no_cutoff => false
    :at(fixed) => clock == fixed
    :behind_leader(gap) => (any team in 0..timings.race.team_count {
      timings.finish(team, leg) is some(first) and clock == first + gap
    })
      and every team in 0..timings.race.team_count {
        if timings.finish(team, leg) is some(arrival) { clock <= arrival + gap }
      }
  }
}
