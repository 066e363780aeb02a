// Claims that take more than one call to state.

import ./ekiden { Book }
import ./src/flags { Flag }
import ./src/marks { Mark, same_marks, say_the_same }
import ./src/race { Checkpoint }
import ./src/results { Results }

// The standings at the end of a leg use exactly the total that the team's own legs show.
pub proof fn standings_use_the_total(results: Results, leg: Int) {
  require 0 <= leg < results.timings.race.legs.size
  claim every row in results.standings(results.timings.race.end_of(leg)).rows {
    row.seconds == results.legs(row.team)[leg].total
  }
}

// Only what the standing lines say counts, and not their order, their repeats or what was struck
// out. With the claims of `Book.correct`, the results after a correction are as if the right entry
// had been made at first. Only the flags' line numbers can differ.
pub proof fn history_is_ignored(book: Book, other: Book) {
  require book.race == other.race and say_the_same(book.lines, other.lines)

  claim every team in 0..book.race.team_count {
    book.results().legs(team) == other.results().legs(team)
  }

  claim every team in 0..book.race.team_count {
    every leg in 0..book.race.legs.size {
      book.results().pace(team, leg) == other.results().pace(team, leg)
    }
  }

  claim every at: Checkpoint {
    if book.race.has(at) {
      book.results().standings(at) == other.results().standings(at)
        and book.results().road_order(at) == other.results().road_order(at)
    }
  }

  claim book.results().flags().size == other.results().flags().size
  claim every at, flag in book.results().flags() {
    twin = other.results().flags()[at]
    flag.problem == twin.problem and flag.team == twin.team and flag.leg == twin.leg
  }

  same_marks(book.lines, other.lines)
  prove identical(book.results().timings, other.results().timings)
}

// Every runner on a flagged line is shown as disputed.
pub proof fn flagged_line_is_set_aside(book: Book, flag: Flag, line: Int, mark: Mark) {
  require book.results().flags().has(flag) and flag.names(line)
  require 0 <= line < book.lines.size and mark.is_on(book.lines[line])

  claim book.results().legs(mark.team)[mark.at.leg].is_disputed
}

// Nothing is shown that would need one of a disputed runner's times.
pub proof fn disputed_runner_has_no_result(results: Results, team: Int, leg: Int) {
  require 0 <= team < results.timings.race.team_count and 0 <= leg < results.timings.race.legs.size
  require results.legs(team)[leg].is_disputed

  spec rows = results.legs(team)
  claim rows[leg].finish is none and rows[leg].seconds is none
  claim if leg > 0 and rows[leg].was_sent_off { rows[leg].start is none }
  claim every later in leg..rows.size { rows[later].total is none }
  claim results.pace(team, leg) is :unknown | :no_cutoff | :sent_off
  claim every at: Checkpoint {
    if results.timings.race.has(at) and at.leg == leg {
      every row in results.road_order(at).rows { row.team != team or row.is_unknown() }
    }
  }

  claim every at: Checkpoint {
    if results.timings.race.has(at) and at.leg >= leg {
      every row in results.standings(at).rows { row.team != team or row.is_unknown() }
    }
  }
}
