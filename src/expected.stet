// What a forecast promises, for claims to hold it to. None of this runs.

import ./arrival { can_arrive }
import ./forecast { ExpectedCutoff, Forecast, ForecastRow }
import ./pace { Pace, is_answer_to, is_in_at_unknown_time, is_pace_for }
import ./race { Seconds, start_of }
import ./timings { Timings }

// There's a row for each team, in order, and the rows and the cutoff agree with the book.
pub spec fn is_forecast_for(forecast: Forecast, timings: Timings, leg: Int) -> Bool {
  arrivals = forecast.rows.map(row => row.arrival)
  forecast.rows.size == timings.race.team_count
    and is_expected_cutoff(forecast.cutoff, timings, leg, arrivals)
    and forecast.is_complete == (forecast.cutoff is :no_cutoff | :firm(_) or not arrivals.has(none))
    and every team, row in forecast.rows {
      row.team == team and is_row_for(row, forecast.cutoff, timings, leg)
    }
}

spec fn is_row_for(row: ForecastRow, cutoff: ExpectedCutoff, timings: Timings, leg: Int) -> Bool {
  0 <= leg < timings.race.legs.size
    and (if timings.finish(row.team, leg) is some(finish) { row.arrival == finish })
    and (if any team in 0..timings.race.team_count { timings.was_sent_off(team, leg + 1) } {
      row.arrival == timings.finish(row.team, leg)
    })
    and (if row.pace is :handed_over | :sent_off | :no_cutoff {
      is_pace_for(row.pace, timings, row.team, leg)
    })
    and if cutoff is :firm(clock) | :estimated(clock) and row.arrival is some(arrival) {
      row.margin is some(margin) and margin == clock - arrival
    } else {
      row.margin is none
    }
}

pub spec fn is_expected_cutoff(
  cutoff: ExpectedCutoff,
  timings: Timings,
  leg: Int,
  arrivals: [Seconds?],
) -> Bool {
  planned = timings.race.legs.get(leg)?.cutoff else return false
  may_untimed_team_have_led = planned is :behind_leader(_)
    and any team in 0..timings.race.team_count { is_untimed_contender(timings, team, leg) }
  may_disputed_team_have_led = planned is :behind_leader(_)
    and any team in 0..timings.race.team_count { is_disputed_contender(timings, team, leg) }

  is_nobody_in = every team in 0..timings.race.team_count { timings.finish(team, leg) is none }
  match cutoff {
    :no_cutoff => planned is :no_cutoff
    :firm(clock) => not may_untimed_team_have_led
      and not may_disputed_team_have_led
      and is_cutoff_for_forecast(timings, leg, clock)
    :estimated(clock) if not is_nobody_in => not may_untimed_team_have_led
      and may_disputed_team_have_led
      and is_cutoff_for_forecast(timings, leg, clock)
    :estimated(clock) => not may_untimed_team_have_led
      and planned is :behind_leader(gap)
      and (any arrival in arrivals { arrival is some(first) and clock == first + gap })
      and every arrival in arrivals {
        if arrival is some(other) { clock <= other + gap }
      }
    :unknown => may_untimed_team_have_led
      or (planned is :behind_leader(_)
        and is_nobody_in
        and every arrival in arrivals { arrival is none })
  }
}

// The clock is the leg's fixed cutoff. Or somebody is in, and it's the earliest of the known group
// starts and the gaps after the known arrivals.
spec fn is_cutoff_for_forecast(timings: Timings, leg: Int, clock: Int) -> Bool {
  if not 0 <= leg < timings.race.legs.size { return false }
  match timings.race.legs[leg].cutoff {
    :no_cutoff => false
    :at(fixed) => clock == fixed
    :behind_leader(gap) => (any team in 0..timings.race.team_count {
      timings.finish(team, leg) is not none
    })
      and (any team in 0..timings.race.team_count {
        (timings.finish(team, leg) is some(arrival) and clock == arrival + gap)
          or (timings.clock_at(team, start_of(leg + 1)) is some(start) and clock == start)
      })
      and every team in 0..timings.race.team_count {
        (if timings.finish(team, leg) is some(arrival) { clock <= arrival + gap })
          and if timings.clock_at(team, start_of(leg + 1)) is some(start) { clock <= start }
      }
  }
}

// A contender is a team that may have led, since no undisputed group start shows that it was
// trailing. One that's in at an unknown time makes a cutoff behind the leader unknown.
spec fn is_untimed_contender(timings: Timings, team: Int, leg: Int) -> Bool {
  is_in_at_unknown_time(timings, team, leg) and not counts_as_sent_off(timings, team, leg)
}

// One whose runner is disputed may or may not be in, so that cutoff can't be firm.
spec fn is_disputed_contender(timings: Timings, team: Int, leg: Int) -> Bool {
  timings.is_disputed(team, leg) and not counts_as_sent_off(timings, team, leg)
}

spec fn counts_as_sent_off(timings: Timings, team: Int, leg: Int) -> Bool {
  0 <= leg < timings.race.legs.size
    and timings.was_sent_off(team, leg + 1)
    and not timings.is_disputed(team, leg + 1)
}

// Every row goes back to undisputed times or the gun, through forecasts for the earlier legs, and
// nobody on the way beats the fastest pace.
pub spec fn is_grounded(forecast: Forecast, timings: Timings, leg: Int) -> Bool {
  decreases max(leg, 0)

  if leg <= 0 {
    return every row in forecast.rows { runs_from(row, none, forecast.cutoff, timings, leg) }
  }

  any before: Forecast, starts: List<Seconds?> {
    is_forecast_for(before, timings, leg - 1)
      and is_grounded(before, timings, leg - 1)
      and starts.size == before.rows.size
      and starts.size == forecast.rows.size
      and (every team, start in starts {
        is_expected_start(start, before.rows[team], before.cutoff)
      })
      and every team, row in forecast.rows {
        runs_from(row, starts[team], forecast.cutoff, timings, leg)
      }
  }
}

// A runner who's expected to start at all does so at the teammate's arrival or at the cutoff,
// whichever is earlier.
pub spec fn is_expected_start(
  start: Seconds?,
  teammate: ForecastRow,
  cutoff: ExpectedCutoff,
) -> Bool {
  clock = start else return true
  arrival = teammate.arrival else return false
  match cutoff {
    :unknown => false
    :no_cutoff => clock == arrival
    :firm(deadline) | :estimated(deadline) => clock == min(Int(arrival), deadline)
  }
}

// The row's arrival and pace are possible, and run from an undisputed time, or else from `start`.
pub spec fn runs_from(
  row: ForecastRow,
  start: Seconds?,
  cutoff: ExpectedCutoff,
  timings: Timings,
  leg: Int,
) -> Bool {
  0 <= leg < timings.race.legs.size
    and (if row.arrival is some(arrival) and timings.finish(row.team, leg) is none {
      can_arrive(arrival, timings, row.team, leg, start)
    })
    and is_pace_from(row.pace, start, cutoff, timings, row.team, leg)
}

// A pace to run goes to the expected cutoff, from the runner's furthest known point, or with none,
// from `start`.
pub spec fn is_pace_from(
  pace: Pace,
  start: Seconds?,
  cutoff: ExpectedCutoff,
  timings: Timings,
  team: Int,
  leg: Int,
) -> Bool {
  :needed(target) | :out_of_reach(target) = pace else return true
  if not 0 <= leg < timings.race.legs.size or timings.is_disputed(team, leg) { return false }
  meters = timings.race.legs[leg].meters - target.meters_left
  cutoff is :firm(clock) | :estimated(clock)
    and target.cutoff == clock
    and is_answer_to(target, pace, timings.race.fastest_pace)
    and if timings.has_no_known_time(team, leg) {
      meters == 0 and start is some(expected) and target.last_timed() == expected
    } else {
      timings.was_last_seen(team, leg, meters, target.last_timed())
    }
}

// If `today` is a pace to run, the row has the same one, and the cutoff is that pace's.
pub spec fn agrees_with(today: Pace, row: ForecastRow, cutoff: ExpectedCutoff) -> Bool {
  :needed(target) | :out_of_reach(target) = today else return true
  row.pace == today and cutoff == :firm(target.cutoff)
}
