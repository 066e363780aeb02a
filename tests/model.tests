// A slow, plain time book, written from README.md and NOTES.md. It shares no code with the real
// one.

import ../src/entry { Line }
import ../src/flags { Flag, Problem }
import ../src/forecast { ExpectedCutoff, Forecast, ForecastRow }
import ../src/pace { Pace, Target }
import ../src/race { Leg, Seconds }

// A group start is a time at 0 m.
data Time { team: Int, leg: Int, meters: Int, clock: Int, line: Int }
data Finding { problem: Problem, time: Time, other: Time? }

pub type Model {
  team_count: Int,
  legs: List<Leg>,
  fastest_pace: Int,
  times: List<Time> = [],
  findings: List<Finding> = [],
}

pub fn Model.new(team_count: Int, legs: [Leg], fastest_pace: Int, lines: [Line]) -> Model {
  var model = Model { team_count, legs, fastest_pace }
  for line, written in lines {
    if written.state is not :stands { continue }
    match written.entry {
      :passing(it) => model.add(Time {
        team: it.team,
        leg: it.at.leg,
        meters: it.at.meters,
        clock: it.clock,
        line,
      })
      :group_start(it) => {
        for team in it.teams {
          model.add(Time { team, leg: it.leg, meters: 0, clock: it.clock, line })
        }
      }
    }
  }

  model.times.sort_by(time => (time.team, time.leg, time.meters, time.clock))
  model.findings += model.times
    .filter(time => model.is_early_start(time))
    .map(time => Finding { problem: :sent_off_too_soon, time, other: none })
  model.findings += model.times
    .flat_map(time => [model.against_previous(time), model.against_arrivals(time)])
    .filter_map(finding => finding)
  model.findings += model.times.filter_map(time => model.against_undisputed(time))
  for leg in 0..legs.size {
    model.findings += model.times
      .filter(time => time.leg == leg)
      .filter_map(time => model.against_closing(time))
  }

  model
}

fn Model.add(edit self, time: Time) {
  if not @times.any(other => Time { ..other, line: time.line } == time) { @times.push(time) }
}

// The team's times before this one, in order.
fn Model.earlier(self, time: Time) -> List<Time> {
  @times.filter(
    other => other.team == time.team
      and (other.leg, other.meters, other.clock) < (time.leg, time.meters, time.clock)
  )
}

// The milliseconds that the fastest runner would take from the gun to this spot.
fn Model.best_millis(self, time: Time) -> Int {
  (@legs[..time.leg].sum(leg => Int(leg.meters)) + time.meters) * @fastest_pace
}

// A time that's on no line, and that nobody could have started before.
const gun = Time { team: -1, leg: 0, meters: 0, clock: 0, line: -1 }

fn Model.is_early_start(self, time: Time) -> Bool {
  time.meters == 0 and (time.clock + 1) * 1000 <= @best_millis(time)
}

fn Model.against(self, from: Time, time: Time) -> Finding? {
  problem: Problem = if (from.leg, from.meters) == (time.leg, time.meters) {
    :two_times
  } else if time.meters == 0 {
    return none
  } else if time.clock < from.clock {
    :out_of_order
  } else if (time.clock - from.clock + 1) * 1000 <= @best_millis(time) - @best_millis(from) {
    :too_fast
  } else {
    return none
  }

  Finding { problem, time, other: if from.line < 0 { none } else { from } }
}

fn Model.against_previous(self, time: Time) -> Finding? {
  @against(@earlier(time).last() else gun, time)
}

fn Model.against_arrivals(self, time: Time) -> Finding? {
  if time.meters > 0 { return none }
  before = @times_of(time.team, time.leg - 1)
    .filter(other => @is_arrival(other) and other.clock < time.clock)
  Finding { problem: :already_arrived, time, other: try before.max_by(other => other.clock) }
}

fn Model.against_undisputed(self, time: Time) -> Finding? {
  if time.meters == 0 or @is_disputed(time.team, time.leg) { return none }
  first_leg = @earlier(time).last_where(other => other.meters == 0)?.leg else 0
  sound = @earlier(time)
    .filter(other => other.leg >= first_leg and not @is_disputed(other.team, other.leg))
  by_slack = ([gun] + sound).sorted_by(other => other.clock * 1000 - @best_millis(other))
  @against(try by_slack.last(), time)
}

fn Model.is_handover(self, time: Time) -> Bool {
  @is_arrival(time)
    and not @is_disputed(time.team, time.leg)
    and not @was_sent_off(time.team, time.leg + 1)
}

fn Model.had_sash(self, start: Time) -> Bool {
  @times_of(start.team, start.leg - 1).any(time => @is_arrival(time) and time.clock == start.clock)
}

fn Model.against_closing(self, time: Time) -> Finding? {
  if not @is_handover(time) { return none }

  starts = @times.filter(
    other => other.leg == time.leg + 1 and other.meters == 0 and not @is_early_start(other)
  )
  last = starts
    .filter(start => not @is_flagged_wave(start) and not @had_sash(start))
    .max_by(start => start.clock)
  handovers = @times.filter(other => other.leg == time.leg and @is_handover(other))
  if last is some(start) and not handovers.any(other => other.clock > start.clock) { return none }

  for wave in [last, starts.min_by(start => start.clock)] {
    if wave is some(start) and start.clock < time.clock {
      return Finding { problem: :left_out_of_group_start, time, other: start }
    }
  }

  if (try @cutoff(time.leg)) < time.clock {
    Finding { problem: :no_group_start, time, other: none }
  } else {
    none
  }
}

fn Model.is_arrival(self, time: Time) -> Bool { time.meters == @legs[time.leg].meters }

fn Model.is_flagged(self, time: Time) -> Bool {
  @findings.any(finding => finding.time == time or finding.other == time)
}

fn Model.is_flagged_wave(self, time: Time) -> Bool {
  time.meters == 0
    and @times.any(
      other => (other.leg, other.meters, other.clock) == (time.leg, 0, time.clock)
        and @is_flagged(other)
    )
}

fn Model.times_of(self, team: Int, leg: Int) -> List<Time> {
  @times.filter(time => time.team == team and time.leg == leg)
}

pub fn Model.flags(self) -> List<Flag> {
  @findings.map(finding => Flag {
    problem: finding.problem,
    team: finding.time.team,
    leg: finding.time.leg,
    line: finding.time.line,
    other_line: finding.other?.line,
  })
}

pub fn Model.is_disputed(self, team: Int, leg: Int) -> Bool {
  @times_of(team, leg).any(time => @is_flagged(time) or @is_flagged_wave(time))
}

pub fn Model.was_sent_off(self, team: Int, leg: Int) -> Bool {
  @times_of(team, leg).any(time => time.meters == 0)
}

pub fn Model.clock(self, team: Int, leg: Int, meters: Int) -> Int? {
  if @is_disputed(team, leg) { return none }
  @times_of(team, leg).first_where(time => time.meters == meters)?.clock
}

pub fn Model.finish(self, team: Int, leg: Int) -> Int? { @clock(team, leg, @legs[leg].meters) }

pub fn Model.start(self, team: Int, leg: Int) -> Int? {
  if leg == 0 { return 0 }
  if @was_sent_off(team, leg) { @clock(team, leg, 0) } else { @finish(team, leg - 1) }
}

// The team's running time up to a spot.
pub fn Model.total(self, team: Int, leg: Int, meters: Int) -> Int? {
  var total = (try @clock(team, leg, meters)) - (try @start(team, leg))
  for earlier in 0..leg {
    total += (try @finish(team, earlier)) - (try @start(team, earlier))
  }

  total
}

fn Model.cutoff(self, leg: Int) -> Int? {
  match @legs[leg].cutoff {
    :no_cutoff => none
    :at(clock) => Int(clock)
    :behind_leader(gap) => (try @teams().filter_map(team => @finish(team, leg)).min()) + gap
  }
}

pub fn Model.teams(self) -> List<Int> { List.filled_by(@team_count, team => team) }

fn Model.is_in_untimed(self, team: Int, leg: Int) -> Bool {
  @finish(team, leg) is none
    and @times.any(
      time => time.team == team and (time.leg > leg or (time.leg == leg and @is_arrival(time)))
    )
}

pub fn Model.pace(self, team: Int, leg: Int) -> Pace {
  pace = @pace_between(team, leg, @start(team, leg), @cutoff(leg))
  is_held_back =
    @legs[leg].cutoff is :behind_leader(_) and @teams().any(rival => @is_disputed(rival, leg))
  if is_held_back and pace is :needed(_) | :out_of_reach(_) { :unknown } else { pace }
}

fn Model.pace_between(self, team: Int, leg: Int, start: Int?, deadline: Int?) -> Pace {
  if leg == @legs.size - 1 { return :no_cutoff }
  if @was_sent_off(team, leg + 1) {
    return if @start(team, leg + 1) is none { :unknown } else { :sent_off }
  }

  if @finish(team, leg) is not none { return :handed_over }
  if @legs[leg].cutoff is :no_cutoff { return :no_cutoff }
  rivals = if @legs[leg].cutoff is :at(_) { [team] } else { @teams() }
  if rivals.any(rival => @is_in_untimed(rival, leg)) or @is_disputed(team, leg) { return :unknown }
  if @teams().any(rival => @was_sent_off(rival, leg + 1)) { return :unknown }

  cutoff = deadline else return :unknown
  furthest = @times_of(team, leg).last()
  clock = (furthest?.clock else start) else return :unknown
  meters_left = @legs[leg].meters - (furthest?.meters else 0)
  seconds_left = cutoff - clock - 1
  seconds_per_km = if seconds_left < 0 { 0 } else { seconds_left * 1000 / meters_left }
  target = Target { cutoff, meters_left: i32(meters_left), seconds_left, seconds_per_km }
  if meters_left * @fastest_pace <= seconds_left * 1000 {
    :needed(target)
  } else {
    :out_of_reach(target)
  }
}

// One call that set or cleared a plan. The last one for a team and a leg counts.
pub data PlanChange { team: Int?, leg: Int, seconds: Seconds? }

fn plan_of(changes: [PlanChange], team: Int, leg: Int) -> Seconds? {
  own = changes.last_where(change => change.leg == leg and change.team == team)?.seconds
  own else changes.last_where(change => change.leg == leg and change.team is none)?.seconds
}

// A runner's distances and times, in order.
fn Model.known_points(self, team: Int, leg: Int) -> List<(Int, Int)> {
  var points = List<(Int, Int)>()
  if @start(team, leg) is some(start) { points.push((0, start)) }
  points
    + @times_of(team, leg).filter(time => time.meters > 0).map(time => (time.meters, time.clock))
}

fn Model.arrival(self, team: Int, leg: Int, plan: Seconds?, expected_start: Int?) -> Int? {
  if @finish(team, leg) is some(finish) { return finish }
  if @is_disputed(team, leg)
      or @times.any(time => time.team == team and time.leg > leg)
      or @times.any(time => time.leg == leg + 1 and time.meters == 0) {
    return none
  }

  length = Int(@legs[leg].meters)
  points = @known_points(team, leg)
  (meters, clock) = points.last() else return (try expected_start) + (try plan)
  (run, taken) = (meters - points[0].0, clock - points[0].1)
  (per_meters, seconds) = if points.size == 1 {
    (length, Int(try plan))
  } else if taken * 1000 < run * @fastest_pace {
    (1000, @fastest_pace)
  } else {
    (run, taken)
  }

  clock + ((length - meters) * seconds + per_meters - 1) / per_meters
}

fn Model.expected_cutoff(self, leg: Int, arrivals: [Seconds?]) -> ExpectedCutoff {
  :behind_leader(gap) = @legs[leg].cutoff else {
    return if @cutoff(leg) is some(clock) { :firm(clock) } else { :no_cutoff }
  }

  sent_off =
    @teams().filter(team => @was_sent_off(team, leg + 1) and not @is_disputed(team, leg + 1))
  others = @teams().filter(team => not sent_off.has(team))
  if others.any(team => @is_in_untimed(team, leg)) { return :unknown }

  if @cutoff(leg) is some(due) {
    clock = (sent_off.filter_map(team => @start(team, leg + 1)) + [due]).sorted()[0]
    return if others.any(team => @is_disputed(team, leg)) {
      :estimated(clock)
    } else {
      :firm(clock)
    }
  }

  known = arrivals.filter_map(arrival => arrival).sorted()
  if known.is_empty() { :unknown } else { :estimated(Int(known[0]) + gap) }
}

fn expected_start(before: Forecast, team: Int) -> Int? {
  arrival = Int(try before.rows[team].arrival)
  match before.cutoff {
    :unknown => none
    :no_cutoff => arrival
    :firm(clock) | :estimated(clock) => min(arrival, clock)
  }
}

pub fn Model.forecast(self, changes: [PlanChange], leg: Int) -> Forecast {
  before: Forecast? = if leg == 0 { none } else { @forecast(changes, leg - 1) }
  starts: List<Int?> = @teams().map(team => @start(team, leg) else expected_start(try before, team))
  arrivals: List<Seconds?> = @teams()
    .map(team => Seconds.of(try @arrival(team, leg, plan_of(changes, team, leg), starts[team])))
  cutoff = @expected_cutoff(leg, arrivals)
  deadline: Int? = if cutoff is :firm(clock) | :estimated(clock) { clock } else { none }
  Forecast {
    cutoff,
    is_complete: not (cutoff is :unknown or (cutoff is :estimated(_) and arrivals.has(none))),
    rows: @teams().map(team => ForecastRow {
      team,
      arrival: arrivals[team],
      margin: if deadline is some(last) and arrivals[team] is some(at) { last - at } else { none },
      pace: @pace_between(team, leg, starts[team], deadline),
    }),
  }
}

// Returns the lines as if the watch at a spot had been right at first, and how many that changes.
// Returns none if the shift should be refused.
pub fn retyped(
  legs: [Leg],
  lines: [Line],
  leg: Int,
  meters: Int,
  seconds: Int,
) -> (List<Line>, Int)? {
  if meters < 1 or meters > (try legs.get(leg)).meters or seconds == 0 { return none }
  var right = copy lines, moved = 0
  for edit line in right {
    if line.state is not :stands { continue }
    if edit line.entry is :passing(it) and it.at.leg == leg and it.at.meters == meters {
      it.clock = try Seconds.of(it.clock + seconds)
      if it.clock < 0 { return none }
      moved += 1
    } else if edit line.entry is :group_start(it)
        and it.leg - 1 == leg
        and meters == legs[leg].meters {
      it.clock = try Seconds.of(it.clock + seconds)
      if it.clock < 0 { return none }
      moved += 1
    }
  }

  if moved == 0 { none } else { (right, moved) }
}
