// The times that can be relied on, and the leg times that follow from them.

import ./clash { Clash, flagged_marks, is_flagged }
import ./entry { Line }
import ./marks { Mark, Runner, is_in_order }
import ./race { Checkpoint, Meters, Race, Seconds, max_legs, start_of }

pub type Timings {
  pub readonly race: Race,
  // Each runner's marks are in order along the leg.
  marks: Map<Runner, List<Mark>>,
  // The furthest leg that each team has a mark on.
  last_legs: Map<Int, Int>,
  pub readonly disputed: Set<Runner>,
  // The spot and the time of each group start that a flag names.
  flagged_starts: Set<(Checkpoint, Seconds)>,
}
  claim every runner, group in @marks {
    every mark in group { mark.runner() == runner and mark.fits(@race) }
  }
  claim every _, group in @marks { group.size > 0 and is_in_order(group) }
  claim every team, leg in @last_legs { @marks.has(Runner { team, leg }) }
  claim every runner, _ in @marks {
    @last_legs.get(runner.team) is some(leg) and runner.leg <= leg
  }

// `marks` is in `standing_marks` order.
pub fn Timings.of(race: Race, marks: [Mark]) -> Timings {
  proved require is_in_order(marks) and every mark in marks { mark.fits(race) }
  claim result.race == race
  claim result.holds(marks) and result.disputed.is_empty()
  claim every start: Mark { not result.is_flagged_start(start) }

  groups = marks.group_by(mark => mark.runner())
  var last_legs = Map<Int, Int>()
  for runner, _ in groups {
    last_legs[runner.team] = max(last_legs.get(runner.team) else runner.leg, runner.leg)
  }

  Timings { race, marks: groups, last_legs, disputed: Set(), flagged_starts: Set() }
}

// Whether a line that stands has this mark, even if it's disputed.
pub fn Timings.has(self, mark: Mark) -> Bool {
  @marks.get(Runner { team: mark.team, leg: mark.at.leg }) is some(group) and group.has(mark)
}

pub spec fn Timings.holds(self, marks: [Mark]) -> Bool {
  every mark: Mark { @has(mark) == marks.has(mark) }
}

// Every mark is used, unless its runner is disputed.
pub spec fn Timings.uses_all(self) -> Bool {
  every mark: Mark {
    if @has(mark) and not @is_disputed(mark.team, mark.at.leg) {
      @clock_at(mark.team, mark.at) == mark.clock
    }
  }
}

// The mark is one of the runner's own, or is a group start that the runner left in too.
pub spec fn Timings.concerns(self, mark: Mark, runner: Runner) -> Bool {
  mark.at.leg == runner.leg
    and (mark.team == runner.team
      or (mark.at.meters == 0 and @has(Mark { ..mark, team: runner.team })))
}

// A mark of one of the clashes concerns the runner.
pub spec fn Timings.any_clash_concerns(self, runner: Runner, clashes: [Clash]) -> Bool {
  any clash in clashes {
    @concerns(clash.mark, runner) or (clash.other is some(other) and @concerns(other, runner))
  }
}

pub spec fn Timings.has_marks_of(self, clash: Clash) -> Bool {
  @has(clash.mark) and if clash.other is some(other) { @has(other) }
}

// These are the timings `before`, with just the runners and the group starts that `clashes` are
// about set aside too.
pub spec fn Timings.follows(self, before: Timings, clashes: [Clash]) -> Bool {
  @race == before.race
    and identical(@marks, before.marks)
    and (every runner: Runner {
      @disputed.has(runner) == (before.disputed.has(runner) or @any_clash_concerns(runner, clashes))
    })
    and every start: Mark {
      @is_flagged_start(start) == (before.is_flagged_start(start) or is_start_in(start, clashes))
    }
}

// One of the clashes is about this group start, for any of its teams.
pub spec fn is_start_in(start: Mark, clashes: [Clash]) -> Bool {
  start.at.meters == 0 and any mark: Mark {
    is_flagged(mark, clashes) and mark.at == start.at and mark.clock == start.clock
  }
}

// Nothing says which of two clashing lines is wrong, or whether the runner's other times share the
// mistake. So all of them are set aside, and a flagged group start is set aside for everyone in it.
pub fn Timings.set_aside(edit self, clashes: [Clash]) {
  claim @follows(old self, clashes)

  flagged = flagged_marks(clashes)
  @disputed.extend(flagged.map(mark => mark.runner()))

  group_starts = flagged.filter(mark => mark.is_group_start())
  waves = Set.of(group_starts.map(mark => (mark.at, mark.clock)))
  @flagged_starts.add_all(waves)
  prove every at: Checkpoint, clock: Seconds {
    waves.has((at, clock))
      == (at.meters == 0 and any mark in flagged { mark.at == at and mark.clock == clock })
  }

  prove every start: Mark {
    waves.has((start.at, start.clock)) == is_start_in(start, clashes)
  }

  spec named = @disputed
  prove every runner: Runner {
    named.has(runner)
      == ((old @disputed).has(runner) or any mark in flagged { mark.runner() == runner })
  }

  for runner, marks in @marks {
    if marks.any(mark => waves.has((mark.at, mark.clock))) { @disputed.add(runner) }
  }

  prove every runner: Runner {
    @disputed.has(runner)
      == (named.has(runner)
        or (@marks.get(runner) is some(group)
          and any mark in group { waves.has((mark.at, mark.clock)) }))
  }

  prove every runner: Runner {
    @disputed.has(runner)
      == ((old @disputed).has(runner) or any mark in flagged { @concerns(mark, runner) })
  }
}

// Whether a flag names this group start, for any of its teams.
pub fn Timings.is_flagged_start(self, mark: Mark) -> Bool {
  @flagged_starts.has((mark.at, mark.clock))
}

pub fn Timings.is_disputed(self, team: Int, leg: Int) -> Bool {
  @disputed.has(Runner { team, leg })
}

// Returns what was entered for a spot, even if it's disputed.
pub fn Timings.entered(self, team: Int, at: Checkpoint) -> Mark? {
  claim if result is some(mark) { @has(mark) and mark.team == team and mark.at == at }
  claim every mark: Mark {
    if @has(mark) and mark.team == team and mark.at == at { result is not none }
  }

  marks = try @marks.get(Runner { team, leg: at.leg })
  marks.last_where(mark => mark.at == at)
}

// Whether a group start names this runner, even if its time is disputed.
pub fn Timings.was_sent_off(self, team: Int, leg: Int) -> Bool {
  @entered(team, start_of(leg)) is not none
}

// Returns every time that was entered for a runner being sent off on `leg`, even if it's disputed.
pub fn Timings.group_starts(self, leg: Int) -> List<Mark> {
  claim every mark: Mark {
    result.has(mark) == (@has(mark) and mark.at == start_of(leg))
  }

  var starts = List<Mark>()
  for team in 0..@race.team_count {
    invariant every mark: Mark {
      starts.has(mark) == (@has(mark) and mark.at == start_of(leg) and mark.team < team)
    }

    marks = @marks.get(Runner { team, leg }) else continue
    starts += marks.filter(mark => mark.is_group_start())
  }

  starts
}

// Returns the time that was entered for a spot, unless it's disputed.
pub fn Timings.clock_at(self, team: Int, at: Checkpoint) -> Seconds? {
  if @is_disputed(team, at.leg) { none } else { @entered(team, at)?.clock }
}

// Every time that's known was entered for that team and spot, on a line that stands.
pub spec fn Timings.is_from(self, lines: [Line]) -> Bool {
  every team: Int, at: Checkpoint {
    if @clock_at(team, at) is some(clock) {
      @entered(team, at) is some(mark)
        and mark.is_from(lines)
        and mark.team == team
        and mark.at == at
        and mark.clock == clock
    }
  }
}

// Returns when a runner set off.
pub fn Timings.start(self, team: Int, leg: Int) -> Seconds? {
  require 0 <= leg < @race.legs.size

  if leg == 0 { return 0 }
  if @was_sent_off(team, leg) { return @clock_at(team, start_of(leg)) }
  @finish(team, leg - 1)
}

pub fn Timings.finish(self, team: Int, leg: Int) -> Seconds? {
  require 0 <= leg < @race.legs.size

  @clock_at(team, @race.end_of(leg))
}

// Returns a runner's start, or if that isn't known, the first spot where they were timed.
pub fn Timings.first_seen(self, team: Int, leg: Int) -> (Meters, Seconds)? {
  require 0 <= leg < @race.legs.size
  claim if result is some((meters, _)) { meters >= 0 }

  if @is_disputed(team, leg) { return none }
  if @start(team, leg) is some(start) { return (0, start) }
  mark = try @marks.get(Runner { team, leg })?.first()
  (mark.at.meters, mark.clock)
}

// Returns how far into the leg a runner is known to have got, and when.
pub fn Timings.last_seen(self, team: Int, leg: Int) -> (Meters, Seconds)? {
  require 0 <= leg < @race.legs.size
  claim if result is some((meters, _)) and @finish(team, leg) is none {
    0 <= meters < @race.legs[leg].meters
  }

  claim if result is some((meters, clock)) {
    @was_last_seen(team, leg, meters, clock)
  } else {
    @has_no_known_time(team, leg)
  }

  if @is_disputed(team, leg) { return none }
  if @marks.get(Runner { team, leg })?.last() is some(mark) { return (mark.at.meters, mark.clock) }
  (0, try @start(team, leg))
}

// That's the runner's furthest mark, or their start if they have none.
pub spec fn Timings.was_last_seen(self, team: Int, leg: Int, meters: Int, clock: Int) -> Bool {
  if not 0 <= leg < @race.legs.size or @is_disputed(team, leg) { return false }
  (every mark: Mark {
    if @has(mark) and mark.team == team and mark.at.leg == leg { mark.at.meters <= meters }
  })
    and ((any mark: Mark {
      @has(mark)
        and mark.team == team
        and mark.at.leg == leg
        and mark.at.meters == meters
        and mark.clock == clock
    }) or (meters == 0 and @start(team, leg) is some(start) and start == clock))
}

// No time of this runner's is known, not even the start.
pub spec fn Timings.has_no_known_time(self, team: Int, leg: Int) -> Bool {
  if not 0 <= leg < @race.legs.size or @is_disputed(team, leg) { return true }
  @start(team, leg) is none
    and not any mark: Mark { @has(mark) and mark.team == team and mark.at.leg == leg }
}

pub fn Timings.has_entries_after(self, team: Int, leg: Int) -> Bool {
  require 0 <= leg < @race.legs.size
  claim result == any mark: Mark { @has(mark) and mark.team == team and mark.at.leg > leg }

  @last_legs.get(team) is some(last) and last > leg
}

// Returns how long a runner took to reach a checkpoint on their own leg.
pub fn Timings.time_into_leg(self, team: Int, at: Checkpoint) -> Int? {
  require 0 <= at.leg < @race.legs.size

  Int(try @clock_at(team, at)) - (try @start(team, at.leg))
}

pub fn Timings.leg_time(self, team: Int, leg: Int) -> Int? {
  require 0 <= leg < @race.legs.size

  @time_into_leg(team, @race.end_of(leg))
}

// Returns the times of a team's first `count` legs.
pub fn Timings.leg_times(self, team: Int, count: Int) -> List<Int?> {
  require 0 <= count <= @race.legs.size

  List.filled_by(count, leg => @leg_time(team, leg))
}

// Returns the running time that a team has taken to reach a checkpoint.
pub fn Timings.true_time(self, team: Int, at: Checkpoint) -> Int? {
  require 0 <= at.leg < @race.legs.size
  claim if at == @race.end_of(at.leg) { is_total_of(result, @leg_times(team, at.leg + 1)) }
  claim is_total_of(result, @leg_times(team, at.leg) + [@time_into_leg(team, at)])
  claim every leg in 0..=at.leg { result is none or not @is_disputed(team, leg) }

  times = @leg_times(team, at.leg) + [@time_into_leg(team, at)]
  prove if at == @race.end_of(at.leg) { times == @leg_times(team, at.leg + 1) }
  total_of(times)
}

pub fn total_of(times: [Int?]) -> Int? {
  proved require times.size <= max_legs
    and every time in times { -(1 << 32) <= (time else 0) <= 1 << 32 }
  claim is_total_of(result, times)

  var total = 0
  for time in times { total += try time }

  total
}

// A total is known just when all of its parts are, and then it's their sum.
pub spec fn is_total_of(total: Int?, times: [Int?]) -> Bool {
  if times.has(none) { return total is none }
  total is some(seconds) and seconds == times.sum(time => time else 0)
}
