// Claims that take more than one call to state.

import ./ekiden { Book }
import ./src/marks { same_marks, say_the_same }
import ./src/race { Checkpoint }
import ./src/results { Results }

// The standings at the end of a leg use exactly the total that the team's own legs show.
pub proof fn standings_use_the_total(results: Results, leg: Int) {
  require 0 <= leg < results.timings.race.legs.size
  claim every row in results.standings(results.timings.race.end_of(leg)).rows {
    row.seconds == results.legs(row.team)[leg].total
  }
}

// Only what the standing lines say counts, and not their order, their repeats or what was struck
// out. With the claims of `Book.correct`, the results after a correction are as if the right entry
// had been made at first. Only the flags' line numbers can differ.
pub proof fn history_is_ignored(book: Book, other: Book) {
  require book.race == other.race and say_the_same(book.lines, other.lines)

  claim every team in 0..book.race.team_count {
    book.results().legs(team) == other.results().legs(team)
  }

  claim every team in 0..book.race.team_count {
    every leg in 0..book.race.legs.size {
      book.results().pace(team, leg) == other.results().pace(team, leg)
    }
  }

  claim every at: Checkpoint {
    if book.race.has(at) {
      book.results().standings(at) == other.results().standings(at)
        and book.results().road_order(at) == other.results().road_order(at)
    }
  }

  claim book.results().flags().size == other.results().flags().size
  claim every at, flag in book.results().flags() {
    twin = other.results().flags()[at]
    flag.problem == twin.problem and flag.team == twin.team and flag.leg == twin.leg
  }

  same_marks(book.lines, other.lines)
  prove identical(book.results().timings, other.results().timings)
}
