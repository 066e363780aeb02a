// Claims that take more than one call to state.

import ./ekiden { Book }
import ./src/flags { Flag }
import ./src/marks { Mark, same_marks, say_the_same, standing_marks }
import ./src/pace { is_in_at_unknown_time }
import ./src/possible { is_possible, is_reachable, is_too_soon, ran_through }
import ./src/race { Checkpoint, Race, Seconds, start_of }
import ./src/results { Results }
import ./src/shift { can_shift_back }
import ./src/timings { Timings, is_total_of }

// ---- Corrections and shifts ----

// Only what the standing lines say counts, and not their order, their repeats or what was struck
// out. With the claims of `Book.correct`, the results after a correction are as if the right entry
// had been made at first. Only the flags' line numbers can differ. The books may have any plans, so
// plans change no result either.
pub proof fn history_is_ignored(book: Book, other: Book) {
  require book.race == other.race and say_the_same(book.lines, other.lines)

  claim every team in 0..book.race.team_count {
    book.results().legs(team) == other.results().legs(team)
  }

  claim every team in 0..book.race.team_count {
    every leg in 0..book.race.legs.size {
      book.results().pace(team, leg) == other.results().pace(team, leg)
    }
  }

  claim every at: Checkpoint {
    if book.race.has(at) {
      book.results().standings(at) == other.results().standings(at)
        and book.results().road_order(at) == other.results().road_order(at)
    }
  }

  claim book.results().flags().size == other.results().flags().size
  claim every at, flag in book.results().flags() {
    twin = other.results().flags()[at]
    flag.problem == twin.problem and flag.team == twin.team and flag.leg == twin.leg
  }

  claim every leg in 0..book.race.legs.size {
    if identical(book.plans, other.plans) {
      book.results().forecast(leg) == other.results().forecast(leg)
    }
  }

  same_marks(book.lines, other.lines)

  // The reconciling sees only the marks, and all else is read from what it gives.
  prove identical(book.results().timings, other.results().timings)
}

// Shifting straight back is always accepted, and the book then says what it did at first. So by
// `history_is_ignored`, every leg time, total, place, pace and forecast is restored.
pub fn shifting_back_restores_the_book(
  book: Book,
  at: Checkpoint,
  seconds: Seconds,
) -> ProofOnly<Bool> {
  claim result

  var shifted = copy book
  _ = shifted.shift(at, seconds) catch _ { return proof_only(true) }
  proof can_shift_back(shifted.lines, book.lines, book.race, at, seconds)
  _ = shifted.shift(at, -seconds) catch _ { return proof_only(false) }
  proof_only(
    shifted.race == book.race
      and identical(shifted.plans, book.plans)
      and say_the_same(shifted.lines, book.lines)
  )
}

// ---- Totals and standings ----

// A time that's on a standing line is shown just as it was entered, unless its runner is disputed.
pub proof fn entered_time_is_used(book: Book, mark: Mark) {
  require mark.is_from(book.lines)

  spec row = book.results().legs(mark.team)[mark.at.leg]
  claim if mark.at.meters == 0 {
    row.was_sent_off and (row.is_disputed or row.start == mark.clock)
  }

  claim if mark.at.meters == book.race.legs[mark.at.leg].meters {
    row.is_disputed or row.finish == mark.clock
  }

  claim if mark.at.meters > 0 and not row.is_disputed {
    every seen in book.results().road_order(mark.at).rows {
      seen.team != mark.team or seen.seconds == Int(mark.clock)
    }
  }
}

// A runner never starts after the teammate is in, so a team's total is never less than the race
// clock shows when it arrives.
pub proof fn being_sent_off_saves_no_time(book: Book, team: Int, leg: Int) {
  require 0 <= team < book.race.team_count and 0 <= leg < book.race.legs.size

  spec row = book.results().legs(team)[leg]
  claim if row.total is some(total) { row.finish is some(finish) and total >= finish }

  spec rows = book.results().legs(team)
  spec times = rows.map(each => each.seconds)
  spec timings = book.results().timings
  if leg > 0 and row.total is not none {
    being_sent_off_saves_no_time(book, team, leg - 1)
    prove times[..leg + 1] == times[..leg] + [times[leg]]
    prove rows[leg - 1].total is some(before)
      and row.seconds is some(seconds)
      and row.total is some(total)
      and total == before + seconds
    if timings.entered(team, start_of(leg)) is some(start)
        and timings.entered(team, book.race.end_of(leg - 1)) is some(arrival) {
      prove standing_marks(book.lines).has(start) and standing_marks(book.lines).has(arrival)
      prove start.clock <= arrival.clock
    }
  }
}

// The standings at the end of a leg use exactly the total that the team's own legs show.
pub proof fn standings_use_the_total(results: Results, leg: Int) {
  require 0 <= leg < results.timings.race.legs.size
  claim every row in results.standings(results.timings.race.end_of(leg)).rows {
    row.seconds == results.legs(row.team)[leg].total
  }
}

// The standings partway through a leg use the total so far, plus the time since this runner's own
// start.
pub proof fn standings_count_a_part_of_a_leg(results: Results, at: Checkpoint, team: Int) {
  require results.timings.race.has(at) and 0 <= team < results.timings.race.team_count

  spec legs = results.legs(team)
  spec so_far = if at.leg > 0 { legs[at.leg - 1].total } else { some(0) }
  claim every row in results.standings(at).rows {
    row.team != team
      or if so_far is some(total)
          and legs[at.leg].start is some(start)
          and results.timings.clock_at(team, at) is some(clock) {
            row.seconds is some(seconds) and seconds == total + clock - start
          } else {
            row.seconds is none
          }
  }

  spec earlier = results.timings.leg_times(team, at.leg)
  prove legs.map(each => each.seconds)[..at.leg] == earlier
  prove is_total_of(
    results.timings.true_time(team, at),
    earlier + [results.timings.time_into_leg(team, at)],
  )
}

// ---- Flags and disputed runners ----

// Every runner on a flagged line is shown as disputed.
pub proof fn flagged_line_is_set_aside(book: Book, flag: Flag, line: Int, mark: Mark) {
  require book.results().flags().has(flag) and flag.names(line)
  require 0 <= line < book.lines.size and mark.is_on(book.lines[line])

  claim book.results().legs(mark.team)[mark.at.leg].is_disputed
}

// A runner is shown as sent off only if a standing line says so, and as disputed only if a flag
// names one of their lines, or a group start that they left in.
pub proof fn nothing_is_set_aside_without_a_flag(book: Book, team: Int, leg: Int) {
  require 0 <= team < book.race.team_count and 0 <= leg < book.race.legs.size

  spec row = book.results().legs(team)[leg]
  claim if row.was_sent_off {
    any start: Mark {
      start.is_from(book.lines) and start.team == team and start.at == Checkpoint { leg, meters: 0 }
    }
  }

  claim if row.is_disputed {
    any flag in book.results().flags() {
      any line in 0..book.lines.size {
        flag.names(line) and any mark: Mark {
          mark.is_on(book.lines[line])
            and mark.at.leg == leg
            and (mark.team == team
              or (mark.at.meters == 0 and Mark { ..mark, team }.is_from(book.lines)))
        }
      }
    }
  }
}

// Nothing is shown that would need one of a disputed runner's times.
pub proof fn disputed_runner_has_no_result(results: Results, team: Int, leg: Int) {
  require 0 <= team < results.timings.race.team_count and 0 <= leg < results.timings.race.legs.size
  require results.legs(team)[leg].is_disputed

  spec rows = results.legs(team)
  claim rows[leg].finish is none and rows[leg].seconds is none
  claim if leg > 0 and rows[leg].was_sent_off { rows[leg].start is none }
  claim every later in leg..rows.size { rows[later].total is none }
  claim results.pace(team, leg) is :unknown | :no_cutoff | :sent_off
  claim every at: Checkpoint {
    if results.timings.race.has(at) and at.leg == leg {
      every row in results.road_order(at).rows { row.team != team or row.is_unknown() }
    }
  }

  claim every at: Checkpoint {
    if results.timings.race.has(at) and at.leg >= leg {
      every row in results.standings(at).rows { row.team != team or row.is_unknown() }
    }
  }
}

// ---- The fastest pace ----

// Nobody is shown at a spot before the fastest possible team could be there, even in a group start.
pub proof fn nobody_is_ahead_of_the_fastest_team(book: Book, team: Int, at: Checkpoint) {
  claim if book.results().timings.clock_at(team, at) is some(clock) {
    not is_too_soon(book.race, Mark { team, at, clock })
  }
}

// An undisputed time needs no more than the fastest pace from the runner's start. The claims on
// whole legs and on forecasts both rest on this.
proof fn no_split_is_too_fast(race: Race, marks: [Mark], timings: Timings, mark: Mark) {
  require timings.race == race
    and timings.holds(marks)
    and timings.uses_all()
    and is_possible(timings, marks)
  require marks.has(mark) and mark.fits(race)

  spec team = mark.team
  spec leg = mark.at.leg
  claim if not timings.is_disputed(team, leg) and timings.start(team, leg) is some(start) {
    (mark.clock - start + 1) * 1000 > mark.at.meters * race.fastest_pace
  }

  race.best_millis_into_leg(mark.at)
  if mark.at.meters > 0
      and not timings.is_disputed(team, leg)
      and timings.start(team, leg) is not none {
    prove is_reachable(mark, race, marks, timings.disputed)
    if leg == 0 {
      prove ran_through(marks, team, start_of(0), mark.at)
    } else if timings.entered(team, start_of(leg)) is some(start) {
      prove marks.has(start) and ran_through(marks, team, start.at, mark.at)
    } else if timings.entered(team, race.end_of(leg - 1)) is some(start) {
      race.best_millis_at_exchange(leg - 1)
      prove marks.has(start) and ran_through(marks, team, start.at, mark.at)
    }
  }
}

// No leg time is shown that would take more than the race's fastest pace.
pub proof fn no_leg_is_too_fast(book: Book, team: Int, leg: Int) {
  require 0 <= team < book.race.team_count and 0 <= leg < book.race.legs.size

  claim if book.results().legs(team)[leg].seconds is some(seconds) {
    (seconds + 1) * 1000 > book.race.legs[leg].meters * book.race.fastest_pace
  }

  spec timings = book.results().timings
  if timings.finish(team, leg) is some(clock) {
    spec finish = Mark { team, at: book.race.end_of(leg), clock }
    no_split_is_too_fast(book.race, standing_marks(book.lines), timings, finish)
  }
}

// ---- Forecasts ----

// No runner is expected to finish a leg in a time that would take more than the race's fastest
// pace, counting the part that they've already run.
pub proof fn no_forecast_is_too_fast(book: Book, team: Int, leg: Int) {
  require 0 <= team < book.race.team_count and 0 <= leg < book.race.legs.size

  spec timings = book.results().timings
  spec row = book.results().forecast(leg).rows[team]
  claim if timings.start(team, leg) is some(start) and row.arrival is some(arrival) {
    (arrival - start + 1) * 1000 > book.race.legs[leg].meters * book.race.fastest_pace
  }

  spec race = book.race
  spec marks = standing_marks(book.lines)
  if timings.start(team, leg) is some(start) and row.arrival is some(arrival) {
    if timings.finish(team, leg) is some(finish) {
      no_split_is_too_fast(race, marks, timings, Mark { team, at: race.end_of(leg), clock: finish })
      prove arrival == finish
    } else if timings.last_seen(team, leg) is some((meters, clock)) {
      prove (arrival - clock) * 1000 >= (race.legs[leg].meters - meters) * race.fastest_pace
      if meters > 0 {
        no_split_is_too_fast(race, marks, timings, Mark {
          team,
          at: Checkpoint { leg, meters },
          clock,
        })
      }

      prove (clock - start + 1) * 1000 > meters * race.fastest_pace
    }
  }
}

// A disputed runner has no forecast, and nor has a teammate who'd have to start from it.
pub proof fn disputed_runner_has_no_forecast(results: Results, team: Int, leg: Int) {
  require 0 <= team < results.timings.race.team_count and 0 <= leg < results.timings.race.legs.size
  require results.timings.is_disputed(team, leg)
    or (leg > 0
      and results.timings.is_disputed(team, leg - 1)
      and results.timings.has_no_known_time(team, leg))

  spec row = results.forecast(leg).rows[team]
  claim row.arrival is none and row.margin is none
  claim row.pace is :unknown | :no_cutoff | :sent_off
}

// ---- A cutoff behind the leader ----

// The results show when the team's next runner was sent off, so the team can't have led.
spec fn is_shown_trailing(results: Results, team: Int, leg: Int) -> Bool {
  results.timings.clock_at(team, start_of(leg + 1)) is not none
}

// A team that's in at an unknown time, and isn't shown to be trailing, may have led. So nobody is
// given a cutoff behind the leader, or a pace to one.
pub proof fn untimed_leader_gives_no_cutoff(book: Book, leg: Int, mark: Mark) {
  require 0 <= leg < book.race.legs.size and book.race.legs[leg].cutoff is :behind_leader(_)
  require mark.is_from(book.lines) and (mark.at == book.race.end_of(leg) or mark.at.leg > leg)
  require book.results().legs(mark.team)[leg].finish is none
  require not is_shown_trailing(book.results(), mark.team, leg)

  spec forecast = book.results().forecast(leg)
  claim forecast.cutoff is :unknown and not forecast.is_complete
  claim every team in 0..book.race.team_count {
    book.results().pace(team, leg) is not :needed(_) | :out_of_reach(_)
  }

  prove book.results().timings.has(mark)
  prove is_in_at_unknown_time(book.results().timings, mark.team, leg)
  prove forecast.rows[mark.team].arrival is none
}

// A disputed runner may have led, wherever on the leg their times are. So nobody is promised a pace
// to a cutoff behind the leader, and unless that team is shown to be trailing, the cutoff is an
// estimate at best.
pub proof fn disputed_leader_gives_no_firm_cutoff(results: Results, team: Int, leg: Int) {
  require 0 <= team < results.timings.race.team_count and 0 <= leg < results.timings.race.legs.size
  require results.timings.race.legs[leg].cutoff is :behind_leader(_)
  require results.legs(team)[leg].is_disputed

  spec forecast = results.forecast(leg)
  claim if not is_shown_trailing(results, team, leg) {
    forecast.cutoff is :unknown | :estimated(_) and not forecast.is_complete
  }

  claim every other in 0..results.timings.race.team_count {
    results.pace(other, leg) is not :needed(_) | :out_of_reach(_)
  }
}

// A cutoff behind the leader is never after a runner is known to have been sent off, so that team
// is never shown with time to spare.
pub proof fn cutoff_is_not_after_a_group_start(book: Book, team: Int, leg: Int) {
  require 0 <= team < book.race.team_count and 0 <= leg < book.race.legs.size - 1
  require book.race.legs[leg].cutoff is :behind_leader(_)

  spec next = book.results().legs(team)[leg + 1]
  spec forecast = book.results().forecast(leg)
  claim if next.was_sent_off and next.start is some(start) {
    (if forecast.cutoff is :firm(clock) | :estimated(clock) { clock <= start })
      and if forecast.rows[team].margin is some(margin) { margin <= 0 }
  }

  spec timings = book.results().timings
  if timings.entered(team, start_of(leg + 1)) is some(start)
      and not timings.is_disputed(team, leg + 1) {
    prove timings.was_sent_off(team, leg + 1)
      and timings.clock_at(team, start_of(leg + 1)) == start.clock
    prove every other, row in forecast.rows { row.arrival == timings.finish(other, leg) }
    prove if forecast.cutoff is :firm(clock) | :estimated(clock) { clock <= start.clock }
    if timings.entered(team, book.race.end_of(leg)) is some(arrival) {
      prove standing_marks(book.lines).has(start) and standing_marks(book.lines).has(arrival)
      prove start.clock <= arrival.clock
    }
  }
}
