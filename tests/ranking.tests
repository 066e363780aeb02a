import ../src/entry { Entry }
import ../src/race { Checkpoint }
import ../src/ranking { Ranking }
import ./helpers { Setup, arrival, end_of, five_km, group_start, passing, results_of }

// Returns each row as (team, seconds, place, places gained).
fn rows(ranking: Ranking) -> List<(Int, Int?, Int?, Int?)> {
  ranking.rows.map(row => (row.team, row.seconds, row.place, row.places_gained))
}

// Team 2 is sent off 300 seconds early, and is first to the next exchange.
fn race_with_group_start() -> List<Entry> {
  [
    arrival(0, 0, 900),
    arrival(1, 0, 950),
    group_start(1, 1000, [2]),
    arrival(2, 0, 1300),
    passing(0, 1, 2000, 1400),
    passing(1, 1, 2000, 1410),
    passing(2, 1, 2000, 1350),
    arrival(0, 1, 2000),
    arrival(1, 1, 1950),
    arrival(2, 1, 1900),
  ]
}

test "the first team on the road can be last in the standings" {
  results = results_of(race_with_group_start())
  expect rows(results.road_order(end_of(1))) == [(2, 1900, 1, 2), (1, 1950, 2, 0), (0, 2000, 3, -2)]
  expect rows(results.standings(end_of(1))) == [(1, 1950, 1, 1), (0, 2000, 2, -1), (2, 2200, 3, 0)]
  expect results.standings(end_of(1)).is_complete
}

test "standings partway through a leg count the group start too" {
  standings = results_of(race_with_group_start()).standings(Checkpoint { leg: 1, meters: 2000 })
  expect rows(standings) == [(0, 1400, 1, 0), (1, 1410, 2, 0), (2, 1650, 3, 0)]
}

test "equal times share a place, and nothing is gained on the first leg" {
  results = results_of([arrival(2, 0, 900), arrival(0, 0, 901), arrival(1, 0, 900)])
  expected: List<(Int, Int?, Int?, Int?)> = [
    (1, 900, 1, none),
    (2, 900, 1, none),
    (0, 901, 3, none),
  ]
  expect rows(results.standings(end_of(0))) == expected
  expect rows(results.road_order(end_of(0))) == expected
}

test "a missing time gives its team no place, and the others no gain" {
  results = results_of([
    arrival(0, 0, 900),
    arrival(1, 0, 910),
    arrival(2, 0, 920),
    arrival(1, 1, 1800),
    arrival(2, 1, 1810),
  ])

  ranking = each(results.standings(end_of(1)), results.road_order(end_of(1)))
  expect rows(ranking) == [(1, 1800, 1, 0), (2, 1810, 2, 0), (0, none, none, none)]
  expect not ranking.is_complete
}

test "a team with a gap in its record is seen on the road but isn't in the standings" {
  results = results_of([arrival(0, 1, 1800), arrival(1, 0, 910), arrival(1, 1, 1900)], Setup {
    ..five_km,
    team_count: 2,
  })

  expect rows(results.road_order(end_of(1))) == [(0, 1800, 1, none), (1, 1900, 2, 0)]
  expect rows(results.standings(end_of(1))) == [(1, 1900, 1, 0), (0, none, none, none)]
}

test "an impossible time doesn't win" {
  results = results_of([arrival(0, 0, 90), arrival(1, 0, 900)], Setup { ..five_km, team_count: 2 })
  ranking = each(results.standings(end_of(0)), results.road_order(end_of(0)))
  expect rows(ranking) == [(1, 900, 1, none), (0, none, none, none)]
}

test "only a spot on the course has a ranking" {
  results = results_of([])
  expect results.standings(end_of(each(-1, 3))) fails :no_such_leg
  expect results.road_order(Checkpoint { leg: 1, meters: each(0, 5001) }) fails :bad_distance
}
