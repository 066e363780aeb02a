// When the teams are expected at the end of a leg, and how that compares with its cutoff.

import ./arrival { projected_arrival }
import ./exchange { cutoff_for_results }
import ./expected {
  agrees_with, is_expected_cutoff, is_expected_start, is_forecast_for, is_grounded, is_pace_from,
  runs_from,
}
import ./pace { Pace, is_in_untimed, pace_of, pace_to_beat, pace_without_target }
import ./plans { Plans }
import ./race { Meters, Seconds, start_of }
import ./timings { Timings }

// A cutoff on the race clock. It's `estimated` if it's behind a leader who isn't in yet, or if a
// disputed runner may have been the leader.
pub type ExpectedCutoff = unknown | no_cutoff | firm(Int) | estimated(Int)

// One team's outlook. A value that's none is unknown.
pub data ForecastRow {
  team: Int,
  // On the race clock.
  arrival: Seconds?,
  // The cutoff minus the arrival, so it's negative if the team is late.
  margin: Int?,
  // What it takes to beat the expected cutoff.
  pace: Pace,
}

pub data Forecast {
  cutoff: ExpectedCutoff,
  // It's false if the cutoff is unknown, or was estimated without some team's arrival.
  is_complete: Bool,
  // In team order.
  rows: List<ForecastRow>,
}

// Takes the legs in order, since each one's forecast says when the next runners should set off.
pub fn forecast_of(timings: Timings, plans: Plans, leg: Int) -> Forecast {
  require 0 <= leg < timings.race.legs.size
  proved require plans.fit(timings.race)
  claim is_forecast_for(result, timings, leg) and is_grounded(result, timings, leg)
  claim every row in result.rows {
    agrees_with(pace_of(timings, row.team, leg), row, result.cutoff)
  }

  var forecast =
    forecast_from(timings, plans, 0, List.filled(timings.race.team_count, some(Seconds(0))))
  for done in 0..leg {
    invariant is_forecast_for(forecast, timings, done) and is_grounded(forecast, timings, done)

    forecast = forecast_from(timings, plans, done + 1, forecast.next_starts())
  }

  forecast
}

// `starts` has each team's expected start on this leg.
fn forecast_from(timings: Timings, plans: Plans, leg: Int, starts: [Seconds?]) -> Forecast {
  require 0 <= leg < timings.race.legs.size and starts.size == timings.race.team_count
  proved require plans.fit(timings.race)
  claim is_forecast_for(result, timings, leg)
  claim every team, row in result.rows { runs_from(row, starts[team], result.cutoff, timings, leg) }
  claim every row in result.rows {
    agrees_with(pace_of(timings, row.team, leg), row, result.cutoff)
  }

  // After a group start, a team with no finish was either sent off or has presumably come in.
  has_group_start = not timings.group_starts(leg + 1).is_empty()
  arrivals: List<Seconds?> = List.filled_by(starts.size, team => {
    if timings.finish(team, leg) is some(finish) { return finish }
    if has_group_start { return none }
    projected_arrival(timings, team, leg, plans.for_runner(team, leg), starts[team])
  })

  cutoff = expected_cutoff(timings, leg, arrivals)
  Forecast {
    cutoff,
    is_complete: cutoff is :no_cutoff | :firm(_) or not arrivals.has(none),
    rows: List.filled_by(starts.size, team => ForecastRow {
      team,
      arrival: arrivals[team],
      margin: cutoff.margin(arrivals[team]),
      pace: pace_without_target(timings, team, leg)
        else if has_group_start {
          :unknown
        } else {
          pace_to(cutoff, timings, team, leg, starts[team])
        },
    }),
  }
}

fn expected_cutoff(timings: Timings, leg: Int, arrivals: [Seconds?]) -> ExpectedCutoff {
  require 0 <= leg < timings.race.legs.size
  claim is_expected_cutoff(result, timings, leg, arrivals) and result.is_in_range()

  match timings.race.legs[leg].cutoff {
    :no_cutoff => :no_cutoff
    :at(clock) => :firm(clock)
    :behind_leader(gap) => {
      // Any team that wasn't sent off may have led, and a disputed runner may already be in.
      contenders = timings.race.teams().filter(team => sent_off_at(timings, team, leg) is none)
      if contenders.any(team => is_in_untimed(timings, team, leg)) { return :unknown }
      if cutoff_for_forecast(timings, leg) is some(clock) {
        may_disputed_team_have_led = contenders.any(team => timings.is_disputed(team, leg))
        return if may_disputed_team_have_led { :estimated(clock) } else { :firm(clock) }
      }

      earliest = arrivals.filter_map(arrival => arrival).min() else return :unknown
      :estimated(Int(earliest) + gap)
    }
  }
}

// Returns a forecast's cutoff behind the leader, once an arrival is known. It's the results'
// cutoff, or the first known group start if that's earlier.
fn cutoff_for_forecast(timings: Timings, leg: Int) -> Int? {
  require 0 <= leg < timings.race.legs.size
  claim every team in 0..timings.race.team_count {
    if result is some(clock) and sent_off_at(timings, team, leg) is some(start) { clock <= start }
  }

  due = try cutoff_for_results(timings, leg)
  starts = timings.race.teams().filter_map(team => sent_off_at(timings, team, leg))
  prove every team in 0..timings.race.team_count {
    if sent_off_at(timings, team, leg) is some(start) { starts.has(start) }
  } by {
    prove timings.race.teams()[team] == team
  }

  if starts.min() is some(first) { min(due, Int(first)) } else { due }
}

// Returns when a team's next runner was sent off from the end of `leg`, which shows that the team
// was trailing. It doesn't count while that runner is disputed, since the group start may be wrong.
fn sent_off_at(timings: Timings, team: Int, leg: Int) -> Seconds? {
  require 0 <= leg < timings.race.legs.size

  timings.clock_at(team, start_of(leg + 1))
}

// `expected_start` only counts if the runner has no known point.
fn pace_to(
  cutoff: ExpectedCutoff,
  timings: Timings,
  team: Int,
  leg: Int,
  expected_start: Seconds?,
) -> Pace {
  require 0 <= leg < timings.race.legs.size
  proved require cutoff.is_in_range() and timings.finish(team, leg) is none
  claim is_pace_from(result, expected_start, cutoff, timings, team, leg)

  if timings.is_disputed(team, leg) { return :unknown }
  deadline = cutoff.clock() else return :unknown
  from = timings.last_seen(team, leg) else expected_start.map(start => (Meters(0), start))
  (meters, clock) = from else return :unknown
  pace_to_beat(deadline, clock, timings.race.legs[leg].meters - meters, timings.race.fastest_pace)
}

fn ExpectedCutoff.clock(self) -> Int? {
  match self {
    :unknown | :no_cutoff => none
    :firm(clock) | :estimated(clock) => clock
  }
}

fn ExpectedCutoff.margin(self, arrival: Seconds?) -> Int? {
  proved require @is_in_range()

  (try @clock()) - (try arrival)
}

// A gap can take a cutoff past the clock's limit, but only by as much again.
spec fn ExpectedCutoff.is_in_range(self) -> Bool {
  if @clock() is some(clock) { -(1 << 32) <= clock <= 1 << 32 }
}

// Each of the next runners leaves with the sash, or at the cutoff if that's earlier.
fn Forecast.next_starts(self) -> List<Seconds?> {
  claim result.size == @rows.size
  claim every team, start in result { is_expected_start(start, @rows[team], @cutoff) }

  @rows.map(row => {
    if @cutoff is :no_cutoff { return row.arrival }
    Seconds.of(min(Int(try row.arrival), try @cutoff.clock()))
  })
}
