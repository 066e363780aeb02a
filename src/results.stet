// What a book's entries add up to.

import ./clash { Clash }
import ./entry { Line }
import ./expected { agrees_with, is_forecast_for, is_grounded }
import ./flags { Flag }
import ./forecast { Forecast, forecast_of }
import ./line_numbers { flags_for }
import ./marks { Mark, is_in_order, standing_marks }
import ./pace { Pace, is_pace_for, pace_of }
import ./plans { Plans }
import ./possible {
  has_no_late_handover, is_impossible, is_late_handover, is_possible, is_start_after_arrival,
  names_start_after_arrival,
}
import ./race { Checkpoint, Race, Seconds }
import ./ranking { Ranking, has_gains, rank, ranks }
import ./reconcile { Reconciled, reconcile }
import ./refusal { Refusal }
import ./timings { Timings, is_total_of, total_of }

// The results as of one moment. Later entries don't change them, so ask the book again.
pub type Results { pub readonly timings: Timings, flagged: List<Flag>, pub readonly plans: Plans }
  claim @plans.fit(@timings.race)

// One runner's leg. A value that's none is unknown.
pub data LegResult {
  // On the race clock.
  start: Seconds?,
  finish: Seconds?,
  // The leg time.
  seconds: Int?,
  // The sum of the team's leg times, up to and including this one.
  total: Int?,
  // The runner left in a group start.
  was_sent_off: Bool,
  // The times that were entered for this runner are set aside, because of a flag.
  is_disputed: Bool,
}

pub fn Results.of(race: Race, lines: [Line], plans: Plans) -> Results {
  proved require every line in lines { line.entry.fits(race) }
  proved require plans.fit(race)
  claim identical(result.plans, plans)
  claim result.timings.race == race and result.timings.is_from(lines)
  claim result.is_of(race, standing_marks(lines))
  claim result.heeds_flags(lines) and result.disputes_only_for_flags(lines)
  claim result.flags_have_cause(lines, standing_marks(lines))
    and result.flags_starts_after_arrival(lines)
  claim is_possible(result.timings, standing_marks(lines)) and has_no_late_handover(result.timings)
  claim result.timings.uses_all()
    and every mark: Mark { result.timings.has(mark) == mark.is_from(lines) }

  Reconciled { timings, clashes } = reconcile(race, standing_marks(lines))
  prove every clash in clashes {
    (clash.mark.at.meters != 0 or timings.is_flagged_start(clash.mark))
      and if clash.other is some(other) { other.at.meters != 0 or timings.is_flagged_start(other) }
  }

  flagged = flags_for(clashes, lines)
  prove every clash in clashes {
    any flag in flagged { flag.reports(clash) and flag.cites(clash, lines) }
  }

  prove every arrival: Mark, start: Mark {
    if arrival.is_from(lines)
        and start.is_from(lines)
        and is_start_after_arrival(race, arrival, start) {
      any clash in clashes { names_start_after_arrival(clash, arrival, start) }
    }
  }

  Results { timings, flagged, plans }
}

// Apart from the flags' line numbers, the results follow from the race and the marks alone.
pub spec fn Results.is_of(self, race: Race, marks: [Mark]) -> Bool {
  if not (is_in_order(marks) and every mark in marks { mark.fits(race) }) { return false }
  reconciled = reconcile(race, marks)
  identical(@timings, reconciled.timings)
    and @flagged.size == reconciled.clashes.size
    and every at, flag in @flagged { flag.reports(reconciled.clashes[at]) }
}

// Every flag names lines that stand, and all the runners on those lines are disputed. A group start
// on one of them counts as flagged.
pub spec fn Results.heeds_flags(self, lines: [Line]) -> Bool {
  every flag in @flagged {
    every number: Int {
      if flag.names(number) {
        0 <= number < lines.size and lines[number].state is :stands and every mark: Mark {
          if mark.is_on(lines[number]) {
            @timings.is_disputed(mark.team, mark.at.leg)
              and (mark.at.meters != 0 or @timings.is_flagged_start(mark))
          }
        }
      }
    }
  }
}

// What each flag says is true of the lines that it names.
pub spec fn Results.flags_have_cause(self, lines: [Line], marks: [Mark]) -> Bool {
  every flag in @flagged {
    any clash: Clash {
      flag.reports(clash)
        and flag.cites(clash, lines)
        and (is_impossible(clash, @timings.race, marks) or is_late_handover(clash, @timings))
    }
  }
}

// A group start that's after a standing arrival of one of its teams has a flag, which names the
// latest such arrival.
pub spec fn Results.flags_starts_after_arrival(self, lines: [Line]) -> Bool {
  every arrival: Mark, start: Mark {
    if arrival.is_from(lines)
        and start.is_from(lines)
        and is_start_after_arrival(@timings.race, arrival, start) {
      any flag in @flagged {
        any clash: Clash {
          flag.reports(clash)
            and flag.cites(clash, lines)
            and names_start_after_arrival(clash, arrival, start)
        }
      }
    }
  }
}

// A disputed runner is on a flagged line, or left in a group start that is.
pub spec fn Results.disputes_only_for_flags(self, lines: [Line]) -> Bool {
  every runner in @timings.disputed {
    any flag in @flagged {
      any number in 0..lines.size {
        flag.names(number) and any mark: Mark {
          mark.is_on(lines[number]) and @timings.concerns(mark, runner)
        }
      }
    }
  }
}

// Returns the impossible entries. Free the list with `ekiden_drop_FlagList`.
export fn Results.flags(self) -> List<Flag> { @flagged }

// Returns each of a team's legs, in order. Free the list with `ekiden_drop_LegResultList`.
export fn Results.legs(self, team: Int) -> List<LegResult> fails Refusal {
  claim succeeds == (0 <= team < @timings.race.team_count)
  claim if succeeds { result.size == @timings.race.legs.size }
  claim if succeeds {
    every leg, row in result {
      row.seconds == @timings.leg_time(team, leg) and runs_start_to_finish(row)
    }
  }

  claim if succeeds {
    every leg, row in result {
      is_total_of(row.total, result.map(each => each.seconds)[..leg + 1])
    }
  }

  claim if succeeds {
    every leg, row in result {
      row.was_sent_off == @timings.was_sent_off(team, leg)
        and row.is_disputed == @timings.is_disputed(team, leg)
    }
  }

  // A runner starts at the gun, at a group start or when the teammate finishes.
  claim if succeeds {
    every leg, row in result {
      row.finish
          == @timings.clock_at(team, Checkpoint { leg, meters: @timings.race.legs[leg].meters })
        and row.start
          == if leg == 0 {
            0
          } else if row.was_sent_off {
            @timings.clock_at(team, Checkpoint { leg, meters: 0 })
          } else {
            result[leg - 1].finish
          }
    }
  }

  @timings.race.check_team(team)
  times = @timings.leg_times(team, @timings.race.legs.size)
  rows = List.filled_by(times.size, leg => LegResult {
    start: @timings.start(team, leg),
    finish: @timings.finish(team, leg),
    seconds: times[leg],
    total: total_of(times[..leg + 1]),
    was_sent_off: @timings.was_sent_off(team, leg),
    is_disputed: @timings.is_disputed(team, leg),
  })

  rows
}

// Ranks the teams by the sum of their runners' times up to a checkpoint, which at the end of a leg
// is that leg's `total`. Free the result with `ekiden_drop_Ranking`.
export fn Results.standings(self, at: Checkpoint) -> Ranking fails Refusal {
  claim succeeds == @timings.race.has(at)
  claim if succeeds { ranks(result, @true_times(at)) }
  claim if succeeds { result.rows.size == @timings.race.team_count }
  claim if succeeds {
    every row in result.rows { row.seconds == @timings.true_time(row.team, at) }
  }

  // Gains are since the last exchange, so there are none on the first leg.
  claim if succeeds {
    if at.leg == 0 {
      every row in result.rows { row.places_gained is none }
    } else {
      has_gains(result, @true_times(at), @true_times(@timings.race.end_of(at.leg - 1)))
    }
  }

  race = @timings.race
  race.check_checkpoint(at)
  earlier = if at.leg == 0 { @no_times() } else { @true_times(race.end_of(at.leg - 1)) }
  rank(@true_times(at), earlier)
}

// Ranks the teams by when they passed a checkpoint on the race clock, as a spectator there saw it.
// Free the result with `ekiden_drop_Ranking`.
export fn Results.road_order(self, at: Checkpoint) -> Ranking fails Refusal {
  claim succeeds == @timings.race.has(at)
  claim if succeeds { ranks(result, @clocks(at)) }
  claim if succeeds { result.rows.size == @timings.race.team_count }
  claim if succeeds {
    every row in result.rows {
      row.seconds == @timings.clock_at(row.team, at).map(clock => Int(clock))
    }
  }

  // Gains are since the runners set off on this leg.
  claim if succeeds {
    if at.leg == 0 {
      every row in result.rows { row.places_gained is none }
    } else {
      has_gains(result, @clocks(at), @starts(at.leg))
    }
  }

  @timings.race.check_checkpoint(at)
  rank(@clocks(at), if at.leg == 0 { @no_times() } else { @starts(at.leg) })
}

// Says how fast a team's runner has to go to hand over before the cutoff at the end of `leg`.
export fn Results.pace(self, team: Int, leg: Int) -> Pace fails Refusal {
  claim succeeds == (0 <= team < @timings.race.team_count and 0 <= leg < @timings.race.legs.size)
  claim if succeeds { is_pace_for(result, @timings, team, leg) }

  @timings.race.check_team(team)
  @timings.race.check_leg(leg)
  pace_of(@timings, team, leg)
}

// Says when each team is expected at the end of `leg`, how that compares with the cutoff, and what
// pace would beat it. Free the result with `ekiden_drop_Forecast`.
export fn Results.forecast(self, leg: Int) -> Forecast fails Refusal {
  claim succeeds == (0 <= leg < @timings.race.legs.size)
  claim if succeeds {
    is_forecast_for(result, @timings, leg) and is_grounded(result, @timings, leg)
  }

  claim if succeeds {
    every row in result.rows { agrees_with(@pace(row.team, leg), row, result.cutoff) }
  }

  @timings.race.check_leg(leg)
  forecast_of(@timings, @plans, leg)
}

fn Results.true_times(self, at: Checkpoint) -> List<Int?> {
  require 0 <= at.leg < @timings.race.legs.size

  List.filled_by(@timings.race.team_count, team => @timings.true_time(team, at))
}

fn Results.clocks(self, at: Checkpoint) -> List<Int?> {
  List.filled_by(@timings.race.team_count, team => Int(try @timings.clock_at(team, at)))
}

fn Results.starts(self, leg: Int) -> List<Int?> {
  require 0 <= leg < @timings.race.legs.size
  claim result.size == @timings.race.team_count
  claim every team, start in result { start == @timings.start(team, leg).map(clock => Int(clock)) }

  List.filled_by(@timings.race.team_count, team => Int(try @timings.start(team, leg)))
}

fn Results.no_times(self) -> List<Int?> { List.filled(@timings.race.team_count, none) }

spec fn runs_start_to_finish(row: LegResult) -> Bool {
  if row.start is some(start) and row.finish is some(finish) {
    row.seconds is some(seconds) and seconds == finish - start
  } else {
    row.seconds is none
  }
}
