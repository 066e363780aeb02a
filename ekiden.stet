// A correctable time book for an ekiden, for a C program that keeps the stopwatch and the display.

// A panic would abort the C program in the middle of a race.
must not panic

import ./src/entry { Entry, Line, LineState }
import ./src/marks { Mark, say_the_same, standing_marks }
import ./src/plans { Plans, is_possible_plan }
import ./src/possible { has_no_late_handover, is_possible }
import ./src/race { Checkpoint, Cutoff, Leg, Race, Seconds, SecondsPerKm, is_course }
import ./src/refusal { Refusal }
import ./src/results { Results }
import ./src/shift {
  can_shift, corrections_for, corrections_make_the_shift, has_corrections, is_shifted, is_to_move,
  keeps_history,
}

// A `fastest_pace` that suits any road race: 2:00 per km is inside the world record for 1,000 m.
export const usual_fastest_pace: SecondsPerKm = 120

// The record of one race. As on paper, a wrong line is struck out and never erased.
pub type Book {
  pub readonly race: Race,
  pub readonly lines: List<Line> = [],
  pub readonly plans: Plans,
}
  claim every line in @lines { line.entry.fits(@race) }
  claim @plans.fit(@race)

// Opens an empty book. Times that mean running faster than `fastest_pace` are impossible.
export fn Book.new(team_count: i32, legs: [Leg], fastest_pace: SecondsPerKm) -> Book fails Refusal {
  claim succeeds == (team_count >= 1 and fastest_pace >= 1 and is_course(legs))
  claim if succeeds {
    result.race.team_count == team_count
      and result.race.legs == legs
      and result.race.fastest_pace == fastest_pace
      and result.lines.is_empty()
      and every team: Int?, leg: Int { result.plans.get(team, leg) is none }
  }

  Book { race: Race.new(team_count, legs, fastest_pace), plans: Plans.new() }
}

// Writes an entry on a new line, and returns the line's number, from 0. Entries may come in any
// order.
export fn Book.enter(edit self, entry: Entry) -> Int fails Refusal {
  claim succeeds == entry.fits(@race) and @race == old @race
  claim identical(@plans, old @plans)
  claim if fails { self == old self }
  claim if succeeds {
    result == old @lines.size and @lines == old @lines + [Line { entry, state: :stands }]
  }

  entry.check(@race)
  @lines.push(Line { entry, state: :stands })
  @lines.size - 1
}

// Strikes out a line, writes `entry` on a new one, and returns the new line's number.
export fn Book.correct(edit self, line: Int, entry: Entry) -> Int fails Refusal {
  claim succeeds == (old (@lines.get(line)?.state == :stands) and entry.fits(@race))
  claim identical(@plans, old @plans)
  claim if fails { self == old self }
  claim if succeeds {
    result == old @lines.size
      and @lines.size == result + 1
      and is_struck_out(line, :replaced_by(result), old @lines, @lines[..result])
      and @lines[result] == Line { entry, state: :stands }
  }

  // The book says what it would if that line had been right at first.
  claim if succeeds {
    @race == old @race
      and say_the_same(@lines, (old @lines).with_item_at(line, Line { entry, state: :stands }))
  }

  @check_stands(line)
  correction = @enter(entry)
  @lines[line].state = :replaced_by(correction)
  correction
}

// Strikes out a line that shouldn't have been written at all.
export fn Book.withdraw(edit self, line: Int) fails Refusal {
  claim succeeds == old (@lines.get(line)?.state == :stands)
  claim identical(@plans, old @plans)
  claim if fails { self == old self } else { is_struck_out(line, :withdrawn, old @lines, @lines) }

  // The book says what it would if that line had never been written.
  claim if succeeds {
    @race == old @race and say_the_same(@lines, (old @lines).without(line))
  }

  @check_stands(line)
  @lines[line].state = :withdrawn
}

// Moves every time that stands at a checkpoint `seconds` later, or earlier if that's negative. At
// an exchange, the group starts onto the next leg move too. Each line is corrected as by `correct`,
// in order, and the result is how many there were.
export fn Book.shift(edit self, at: Checkpoint, seconds: Seconds) -> Int fails Refusal {
  claim succeeds == can_shift(old @lines, @race, at, seconds)
  claim @race == old @race and identical(@plans, old @plans)
  claim if fails { self == old self }
  claim if succeeds { is_shifted(@lines, old @lines, @race, at, seconds) }
  claim if succeeds { keeps_history(@lines, old @lines, @race, at, seconds) }
  claim if succeeds {
    result == (old @lines).count(line => is_to_move(line, @race, at))
      and @lines.size == old @lines.size + result
  }

  // All the new times are worked out before any is written, since one of them may be refused.
  corrections = corrections_for(@lines, @race, at, seconds)
  for done, correction in corrections {
    // Only the lines that are done have changed, so the next still stands and can't be refused.
    invariant has_corrections(@lines, old @lines, corrections[..done])

    _ = @correct(correction.line, correction.entry)
  }

  proof corrections_make_the_shift(@lines, old @lines, corrections, @race, at, seconds)
  corrections.size
}

// Changes the cutoff at the end of a leg, as when the officials extend or waive it.
export fn Book.set_cutoff(edit self, leg: Int, cutoff: Cutoff) fails Refusal {
  claim succeeds == (0 <= leg < @race.legs.size and cutoff.fits(leg, @race.legs.size))
  claim @lines == old @lines and identical(@plans, old @plans)
  claim if fails { self == old self }
  claim if succeeds {
    @race.legs
        == (old @race.legs).with_item_at(leg, Leg { meters: (old @race.legs)[leg].meters, cutoff })
      and @race.team_count == old @race.team_count
      and @race.fastest_pace == old @race.fastest_pace
  }

  @race.set_cutoff(leg, cutoff)
}

// Sets the time that a team's runner should take for a leg. With no `team`, it's the leg's default,
// for teams without their own. With no `plan`, it's cleared.
export fn Book.set_plan(edit self, team: Int?, leg: Int, plan: Seconds?) fails Refusal {
  claim succeeds
    == (0 <= leg < @race.legs.size
      and (if team is some(number) { 0 <= number < @race.team_count })
      and if plan is some(seconds) { is_possible_plan(seconds, @race, leg) })
  claim @lines == old @lines and @race == old @race
  claim if fails { self == old self } else { @plans.get(team, leg) == plan }
  claim every other_team: Int?, other_leg: Int {
    (other_team, other_leg) == (team, leg)
      or @plans.get(other_team, other_leg) == (old @plans).get(other_team, other_leg)
  }

  @plans.set(@race, team, leg, plan)
}

// Returns every line that was ever written, in order. Free it with `ekiden_drop_LineList`.
export fn Book.history(self) -> List<Line> {
  claim result == @lines

  @lines
}

// Reconciles the lines that stand. Free the results with `ekiden_drop_Results`.
export fn Book.results(self) -> Results {
  claim result.timings.race == @race and result.timings.is_from(@lines)
  claim result.is_of(@race, standing_marks(@lines)) and identical(result.plans, @plans)

  // Every entry is used, unless its runner is disputed.
  claim result.timings.uses_all()
    and every mark: Mark { result.timings.has(mark) == mark.is_from(@lines) }

  // A runner is disputed just when a flag is about them, and each flag has a cause.
  claim result.heeds_flags(@lines) and result.disputes_only_for_flags(@lines)
  claim result.flags_have_cause(@lines, standing_marks(@lines))

  // No other entry can hide that a runner was sent off after the teammate had arrived.
  claim result.flags_starts_after_arrival(@lines)

  // What isn't disputed can all be true.
  claim is_possible(result.timings, standing_marks(@lines)) and has_no_late_handover(result.timings)

  Results.of(@race, @lines, @plans)
}

// Correcting a struck-out line would leave two corrections of it standing.
fn Book.check_stands(self, line: Int) fails Refusal {
  found = @lines.get(line) else fail :no_such_line
  if found.state is not :stands { fail :already_struck_out }
}

// The only difference between `before` and `after` is the state of one line that stood.
spec fn is_struck_out(line: Int, state: LineState, before: [Line], after: [Line]) -> Bool {
  0 <= line < before.size
    and after.size == before.size
    and before[line].state is :stands
    and every at in 0..before.size {
      after[at].entry == before[at].entry
        and after[at].state == if at == line { state } else { before[at].state }
    }
}
