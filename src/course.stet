// Finds the times that don't fit with the same team's times further back on the course.

import ./clash { Clash, is_flagged }
import ./flags { Problem }
import ./marks { Mark, Runner, is_in_order }
import ./possible { disputes_two_times, is_impossible, is_reachable, is_too_fast, is_too_soon }
import ./race { Checkpoint, Race, Seconds, start_of }

// Compares the mark at `index` with the same team's previous one, or with the gun if it's the
// team's first. `marks` is in `standing_marks` order.
pub fn clash_with_previous(race: Race, marks: [Mark], index: Int) -> Clash? {
  proved require is_in_order(marks) and every mark in marks { mark.fits(race) }
  proved require 0 <= index < marks.size
  claim if result is some(clash) {
    clash.mark == marks[index] and clash.is_among(marks) and is_impossible(clash, race, marks)
  }

  mark = marks[index]
  previous: Mark? = if index > 0 and marks[index - 1].team == mark.team {
    marks[index - 1]
  } else {
    none
  }

  problem = try step_problem(race, previous?.at else start_of(0), previous?.clock else 0, mark)
  Clash { problem, mark, other: previous }
}

// Of a team's undisputed times so far, the one that leaves it the least slack further on. Before
// the first, it's the gun, and has no mark.
data Anchor { at: Checkpoint, clock: Seconds = 0, mark: Mark? = none }

// Finds the undisputed times that fit the mark before them, but not one further back. That happens
// if the mark before is itself wrong, or if the second that each step is allowed for rounding adds
// up. `marks` is in `standing_marks` order.
pub fn clashes_further_back(race: Race, marks: [Mark], disputed: Set<Runner>) -> List<Clash> {
  proved require is_in_order(marks) and every mark in marks { mark.fits(race) }
  proved require disputes_two_times(marks, disputed)
  proved require every mark in marks {
    if mark.at.meters == 0 and is_too_soon(race, mark) { disputed.has(mark.runner()) }
  }

  claim every clash in result { clash.is_among(marks) and is_impossible(clash, race, marks) }
  claim every mark in marks {
    disputed.has(mark.runner())
      or is_flagged(mark, result)
      or is_reachable(mark, race, marks, disputed)
  }

  var clashes = List<Clash>(), anchor = Anchor { at: start_of(0) }
  for index, mark in marks {
    invariant race.covers(anchor.at) and anchor.is_from(marks[..index])
    invariant anchor.is_tightest(race, marks[..index], disputed)
    invariant every done in marks[..index] {
      disputed.has(done.runner())
        or is_flagged(done, clashes)
        or is_reachable(done, race, marks, disputed)
    }

    // A runner who's sent off owes nothing to the team's earlier times, but the gun still counts.
    if mark.is_group_start() or (index > 0 and marks[index - 1].team != mark.team) {
      anchor = Anchor { at: start_of(0) }
    }

    if disputed.has(mark.runner()) { continue }
    if step_problem(race, anchor.at, anchor.clock, mark) is some(problem) {
      clashes.push(Clash { problem, mark, other: anchor.mark })
    } else if (i128(mark.clock) - anchor.clock) * 1000 >= race.least_millis(anchor.at, mark.at) {
      anchor = Anchor { at: mark.at, clock: mark.clock, mark }
    }
  }

  clashes
}

// Says why a team that was at `from` at the time `clock` can't have `next` as its next mark. It's
// inline because it runs twice for most marks.
inline fn step_problem(race: Race, from: Checkpoint, clock: Seconds, next: Mark) -> Problem? {
  proved require race.covers(from) and race.covers(next.at) and from.leg <= next.at.leg
  claim if from != next.at and next.at.meters != 0 {
    (result is none) == (next.clock >= clock and not is_too_fast(race, from, clock, next))
  }

  if from == next.at {
    return if clock == next.clock { none } else { :two_times }
  }

  // A runner who's sent off owes nothing to the times of the teammate who's still on the road.
  if next.is_group_start() { return none }

  if next.clock < clock { return :out_of_order }
  if Int(next.clock) - clock < race.least_seconds(from, next.at) { :too_fast } else { none }
}

// The anchor is the gun, or a mark of the last team in `done`, which hasn't been sent off since.
spec fn Anchor.is_from(self, done: [Mark]) -> Bool {
  mark = @mark else return self == Anchor { at: start_of(0) }
  last = done.last() else return false
  done.has(mark)
    and mark.team == last.team
    and mark.at == @at
    and mark.clock == @clock
    and @at.leg <= last.at.leg
    and not is_sent_off_on_later_leg(done, last.team, @at.leg)
}

// Neither the gun nor an undisputed time since that team was last sent off asks more of it.
spec fn Anchor.is_tightest(self, race: Race, done: [Mark], disputed: Set<Runner>) -> Bool {
  last = done.last() else return true
  limit = slack(race, @at, @clock)
  slack(race, start_of(0), 0) <= limit and every mark in done {
    mark.team != last.team
      or disputed.has(mark.runner())
      or is_sent_off_on_later_leg(done, last.team, mark.at.leg)
      or slack(race, mark.at, mark.clock) <= limit
  }
}

spec fn is_sent_off_on_later_leg(marks: [Mark], team: Int, leg: Int) -> Bool {
  any mark in marks {
    mark.team == team and mark.at.meters == 0 and mark.at.leg > leg
  }
}

// How far a time is behind the fastest possible team's, in milliseconds.
spec fn slack(race: Race, at: Checkpoint, clock: Int) -> Int { clock * 1000 - race.best_millis(at) }
