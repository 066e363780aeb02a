// A slow, plain ranking, which shares no code with the real one. Every list of times here has one
// item for each team.

import ../src/ranking { Ranking, Row }

// Ranks the teams by `times`, with their gains since `earlier`. Teams that tie stay in team order.
pub fn plain_ranking(times: [Int?], earlier: [Int?]) -> Ranking {
  teams = List.filled_by(times.size, team => team)
  rivals = teams.filter(team => times[team] is not none and earlier[team] is not none)
  rows = teams.map(team => Row {
    team,
    seconds: times[team],
    place: times[team].map(_ => 1 + count_ahead(team, teams, times)),
    places_gained: if rivals.has(team) {
      count_ahead(team, rivals, earlier) - count_ahead(team, rivals, times)
    } else {
      none
    },
  })

  Ranking {
    rows: rows.sorted_by(row => row.seconds else Int.max_value()),
    is_complete: not times.has(none),
  }
}

fn count_ahead(team: Int, rivals: [Int], times: [Int?]) -> Int {
  rivals.count(
    rival => times[rival] is some(theirs) and times[team] is some(ours) and theirs < ours
  )
}
