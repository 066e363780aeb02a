// Works out the corrections that make a shift. The claims choose the times to move by their marks,
// and not by `was_timed_at`, so that they can't share its mistakes.

import ./entry { Entry, Line }
import ./marks { Mark }
import ./race { Checkpoint, Race, Seconds, start_of }
import ./refusal { Refusal }

// The entry that's to replace a line.
pub data Correction { line: Int, entry: Entry }

pub fn corrections_for(
  lines: [Line],
  race: Race,
  at: Checkpoint,
  seconds: Seconds,
) -> List<Correction> fails Refusal {
  proved require every line in lines { line.entry.fits(race) }
  claim succeeds == can_shift(lines, race, at, seconds)
  claim if succeeds { are_for_shift(result, lines, race, at, seconds) }
  claim if succeeds {
    result.size == lines.count(line => is_to_move(line, race, at))
  }

  race.check_checkpoint(at)
  if seconds == 0 { fail :zero_shift }

  var corrections = List<Correction>()
  for number, line in lines {
    invariant are_for_shift(corrections, lines[..number], race, at, seconds)

    proof one_watch_to_a_line(line, race, at)
    if line.state is :stands and line.entry.was_timed_at(at, race) {
      corrections.push(Correction { line: number, entry: line.entry.shifted(seconds) })
    }
  }

  if corrections.is_empty() { fail :nothing_to_shift }
  corrections
}

// The watch at `at` took this time: it's there, or it's a group start from that exchange.
pub spec fn is_by_watch(mark: Mark, race: Race, at: Checkpoint) -> Bool {
  race.has(at)
    and (mark.at == at
      or (at.meters == race.legs[at.leg].meters and mark.at == start_of(at.leg + 1)))
}

// The line stands, and has a time from that watch.
pub spec fn is_to_move(line: Line, race: Race, at: Checkpoint) -> Bool {
  any mark: Mark { mark.is_on(line) and is_by_watch(mark, race, at) }
}

pub spec fn can_shift(lines: [Line], race: Race, at: Checkpoint, seconds: Int) -> Bool {
  seconds != 0 and (any line in lines { is_to_move(line, race, at) }) and every mark: Mark {
    if mark.is_from(lines) and is_by_watch(mark, race, at) {
      0 <= mark.clock + seconds <= Seconds.max_value()
    }
  }
}

// `after` has that watch's times `seconds` later than `before` does, and all other times the same.
pub spec fn is_shifted(
  after: [Line],
  before: [Line],
  race: Race,
  at: Checkpoint,
  seconds: Int,
) -> Bool {
  every mark: Mark {
    mark.is_from(after)
      == if is_by_watch(mark, race, at) {
        was_earlier(mark, before, seconds)
      } else {
        mark.is_from(before)
      }
  }
}

// The lines have this mark, but `seconds` earlier.
spec fn was_earlier(mark: Mark, lines: [Line], seconds: Int) -> Bool {
  clock = mark.clock - seconds
  0 <= clock <= Seconds.max_value() and Mark { ..mark, clock: Seconds(clock) }.is_from(lines)
}

// Nothing is erased. Each line that moved points to one with its new time, and no other changes.
pub spec fn keeps_history(
  after: [Line],
  before: [Line],
  race: Race,
  at: Checkpoint,
  seconds: Int,
) -> Bool {
  after.size >= before.size and every number, line in before {
    after[number].entry == line.entry
      and if is_to_move(line, race, at) {
        after[number].state is :replaced_by(new)
          and before.size <= new < after.size
          and after[new].state is :stands
          and is_later_by(after[new].entry, line.entry, seconds)
      } else {
        after[number].state == line.state
      }
  }
}

// The two entries differ only in their times, and by that much.
spec fn is_later_by(entry: Entry, was: Entry, seconds: Int) -> Bool {
  match was {
    :passing(before) => entry is :passing(after)
      and after.team == before.team
      and after.at == before.at
      and after.clock == before.clock + seconds
    :group_start(before) => entry is :group_start(after)
      and after.teams == before.teams
      and after.leg == before.leg
      and after.clock == before.clock + seconds
  }
}

// There's one correction for each line that's to move, in order, and no other.
spec fn are_for_shift(
  corrections: [Correction],
  lines: [Line],
  race: Race,
  at: Checkpoint,
  seconds: Int,
) -> Bool {
  (every correction in corrections {
    0 <= correction.line < lines.size
      and is_to_move(lines[correction.line], race, at)
      and is_later_by(correction.entry, lines[correction.line].entry, seconds)
      and correction.entry.fits(race)
  })
    and (every later in 0..corrections.size {
      every earlier in 0..later { corrections[earlier].line < corrections[later].line }
    })
    and every number, line in lines {
      if is_to_move(line, race, at) {
        any correction in corrections { correction.line == number }
      }
    }
}

// `after` is `before` with just those corrections made.
pub spec fn has_corrections(after: [Line], before: [Line], corrections: [Correction]) -> Bool {
  after.size == before.size + corrections.size
    and (every index, correction in corrections {
      0 <= correction.line < before.size
        and after[correction.line].state is :replaced_by(new)
        and new == before.size + index
        and after[before.size + index] == Line { entry: correction.entry, state: :stands }
    })
    and every number, line in before {
      after[number].entry == line.entry
        and (after[number].state == line.state
          or any correction in corrections { correction.line == number })
    }
}

// Every line has a time on it, and all of its times are from one watch.
proof fn one_watch_to_a_line(line: Line, race: Race, at: Checkpoint) {
  require line.entry.fits(race) and race.has(at)
  claim is_to_move(line, race, at) == (line.state is :stands and line.entry.was_timed_at(at, race))
  claim every mark: Mark {
    if mark.is_on(line) { is_by_watch(mark, race, at) == is_to_move(line, race, at) }
  }

  claim if line.state is :stands {
    any mark: Mark { mark.is_on(line) }
  }

  spec first = match line.entry {
    :passing(passing) => Mark { team: passing.team, at: passing.at, clock: passing.clock }
    :group_start(start) => Mark {
      team: start.teams[0],
      at: start_of(start.leg),
      clock: start.clock,
    }
  }

  prove if line.state is :stands { first.is_on(line) }
}

pub proof fn corrections_make_the_shift(
  after: [Line],
  before: [Line],
  corrections: [Correction],
  race: Race,
  at: Checkpoint,
  seconds: Int,
) {
  require are_for_shift(corrections, before, race, at, seconds)
    and has_corrections(after, before, corrections)
  require race.has(at) and every line in before { line.entry.fits(race) }
  claim keeps_history(after, before, race, at, seconds)
  claim is_shifted(after, before, race, at, seconds)
}

pub proof fn can_shift_back(
  after: [Line],
  before: [Line],
  race: Race,
  at: Checkpoint,
  seconds: Int,
) {
  require can_shift(before, race, at, seconds) and is_shifted(after, before, race, at, seconds)
  require every line in before { line.entry.fits(race) }
  claim can_shift(after, race, at, -seconds)

  prove every mark: Mark {
    if mark.is_from(before) and is_by_watch(mark, race, at) {
      any line in after { is_to_move(line, race, at) }
    }
  } by {
    prove Mark { ..mark, clock: Seconds(mark.clock + seconds) }.is_from(after)
  }
}
