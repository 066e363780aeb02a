// Claims that take more than one call to state.

import ./src/results { Results }

// The standings at the end of a leg use exactly the total that the team's own legs show.
pub proof fn standings_use_the_total(results: Results, leg: Int) {
  require 0 <= leg < results.timings.race.legs.size
  claim every row in results.standings(results.timings.race.end_of(leg)).rows {
    row.seconds == results.legs(row.team)[leg].total
  }
}
