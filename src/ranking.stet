// Puts teams in order by a time. Every list of times here has one item for each team.

// One team at a checkpoint. A value that's none is unknown.
pub data Row {
  team: Int,
  seconds: Int?,
  // From 1. Teams with equal times share a place.
  place: Int?,
  // Since the start of this leg, and negative for places lost. It counts only the teams whose times
  // are known at both ends, and is none on the first leg.
  places_gained: Int?,
}

pub spec fn Row.is_unknown(self) -> Bool {
  @seconds is none and @place is none and @places_gained is none
}

pub data Ranking {
  // Every team, by place and then by number. Teams without a place come last.
  rows: List<Row>,
  // False while any team's time is unknown, in which case the places may yet change.
  is_complete: Bool,
}

// Ranks the teams by `times`, and compares that with how they stood by `earlier`.
pub fn rank(times: [Int?], earlier: [Int?]) -> Ranking {
  require earlier.size == times.size
  claim ranks(result, times) and has_gains(result, times, earlier)

  place = places(times)
  gained = places_gained(times, earlier)
  var rows = List.filled_by(times.size, team => Row {
    team,
    seconds: times[team],
    place: place[team],
    places_gained: gained[team],
  })

  rows.sort_by(row => row.place else Int.max_value())
  Ranking { rows, is_complete: not times.has(none) }
}

fn places(times: [Int?]) -> List<Int?> {
  claim result.size == times.size
  claim every team, time in times { is_place_of(result[team], time, times) }

  known = times.filter_map(time => time).sorted()
  times.map(time => {
    seconds = try time
    faster = known.partition_point(other => other < seconds)
    prove known[..faster] + known[faster..] == known
    prove known[..faster].count(other => other < seconds) == faster
    prove known[faster..].count(other => other < seconds) == 0
    proof skipping_unknowns_keeps_count(times, seconds)
    faster + 1
  })
}

// A team that's known at only one end is left out at both. Otherwise everyone behind it would seem
// to gain a place when its time went missing.
fn places_gained(times: [Int?], earlier: [Int?]) -> List<Int?> {
  require earlier.size == times.size
  claim result.size == times.size
  claim every team, gain in result { is_gain_of(gain, team, times, earlier) }

  before = places(only_if_known(earlier, times))
  after = places(only_if_known(times, earlier))
  List.filled_by(times.size, team => (try before[team]) - (try after[team]))
}

fn only_if_known(times: [Int?], others: [Int?]) -> List<Int?> {
  require others.size == times.size

  List.filled_by(times.size, team => if others[team] is none { none } else { times[team] })
}

// A team's place is one more than the number of teams that are known to be faster.
spec fn is_place_of(place: Int?, time: Int?, times: [Int?]) -> Bool {
  seconds = time else return place is none
  place is some(number) and number == 1 + times.count(other => other is some(t) and t < seconds)
}

// Each team has a row with its own time and the place that this earns, and no gain without a time.
// The rows are in order of place.
pub spec fn ranks(ranking: Ranking, times: [Int?]) -> Bool {
  ranking.rows.size == times.size
    and ranking.is_complete == not times.has(none)
    and (every team in 0..times.size {
      any row in ranking.rows { row.team == team }
    })
    and (every row in ranking.rows {
      0 <= row.team < times.size
        and row.seconds == times[row.team]
        and is_place_of(row.place, row.seconds, times)
        and (row.seconds is not none or row.places_gained is none)
    })
    and every at in 1..ranking.rows.size { may_precede(ranking.rows[at - 1], ranking.rows[at]) }
}

// Of the teams whose `others` are known too, how many are faster than `seconds`.
spec fn rivals_ahead(times: [Int?], others: [Int?], seconds: Int) -> Int {
  range_list(0, times.size).count(
    team => times[team] is some(time) and time < seconds and others.get(team) is some(some(_))
  )
}

// A team gains as many places as it has fewer rivals ahead of it.
spec fn is_gain_of(gain: Int?, team: Int, times: [Int?], earlier: [Int?]) -> Bool {
  if times.get(team) is some(some(now)) and earlier.get(team) is some(some(before)) {
    gain is some(number)
      and number == rivals_ahead(earlier, times, before) - rivals_ahead(times, earlier, now)
  } else {
    gain is none
  }
}

pub spec fn has_gains(ranking: Ranking, times: [Int?], earlier: [Int?]) -> Bool {
  every row in ranking.rows { is_gain_of(row.places_gained, row.team, times, earlier) }
}

spec fn may_precede(row: Row, next: Row) -> Bool {
  later = next.place else return true
  row.place is some(place) and place <= later
}

proof fn skipping_unknowns_keeps_count(times: [Int?], seconds: Int) {
  claim times.filter_map(time => time).count(other => other < seconds)
    == times.count(other => other is some(t) and t < seconds)

  if times.size > 0 {
    skipping_unknowns_keeps_count(times[..times.size - 1], seconds)
  }
}
