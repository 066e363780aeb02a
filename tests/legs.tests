import ../src/entry { Entry }
import ../src/results { LegResult }
import ./helpers { arrival, book_of, group_start, passing, results_of }

fn leg_times(entries: [Entry], team: Int = 0) -> List<Int?> {
  results_of(entries).legs(team).map(leg => leg.seconds)
}

fn totals(entries: [Entry]) -> List<Int?> { results_of(entries).legs(0).map(leg => leg.total) }

test "a leg runs from one handover to the next" {
  entries = [arrival(0, 2, 2750), arrival(0, 0, 900), arrival(0, 1, 1900)]
  expect leg_times(entries) == [900, 1000, 850]
  expect totals(entries) == [900, 1900, 2750]
  expect results_of(entries).legs(each(-1, 3)) fails :no_such_team
}

test "after a group start, the seconds when two runners were out both count" {
  entries = [
    arrival(0, 0, 1700),
    group_start(1, 1500, [0]),
    arrival(0, 1, 2400),
    arrival(0, 2, 3300),
  ]
  expect totals(entries) == [1700, 2600, 3500]
  expect results_of(entries).legs(0)[1] == LegResult {
    start: 1500,
    finish: 2400,
    seconds: 900,
    total: 2600,
    was_sent_off: true,
    is_disputed: false,
  }
}

test "a runner who was sent off has a leg time before the teammate does" {
  entries = [group_start(1, 1500, [0]), arrival(0, 1, 2400)]
  expect leg_times(entries) == [none, 900, none]
  expect totals(entries) == [none, none, none]
}

test "a missed exchange leaves two legs and the total unknown" {
  entries = [arrival(0, 1, 1900), arrival(0, 2, 2750)]
  expect leg_times(entries) == [none, none, 850]
  expect totals(entries) == [none, none, none]
}

test "a mistyped exchange spoils neither leg time, and its correction restores both" {
  var book = book_of([arrival(0, 0, 900), arrival(0, 1, 2700), arrival(0, 2, 2750)])
  expect book.results().legs(0).map(leg => leg.seconds) == [900, none, none]
  expect book.results().legs(0).map(leg => leg.is_disputed) == [false, true, true]
  _ = book.correct(1, arrival(0, 1, 1900))
  expect book.results().legs(0).map(leg => leg.seconds) == [900, 1000, 850]
}

test "a leg isn't timed from marks that only look sound because the clash lies between them" {
  entries = [
    arrival(0, 0, 3000),
    passing(0, 1, 1000, 3200),
    passing(0, 1, 2000, 100),
    arrival(0, 1, 700),
  ]
  expect leg_times(entries) == [3000, none, none]
}

test "a flagged group start times nobody" {
  entries = [group_start(1, 1500, [0, 1]), arrival(0, 1, 2400), arrival(1, 1, 1600)]
  expect leg_times(entries, each(0, 1)) == [none, none, none]
}

test "a flag on one wave leaves the other waves at that exchange alone" {
  waves = [group_start(1, 1500, [0]), group_start(1, 1600, [1]), group_start(1, 1600, [2])]
  too_soon = each(0, 1)
  results = results_of(waves + [arrival(too_soon, 1, 1700)])
  starts: List<Int?> = if too_soon == 0 { [none, 1600, 1600] } else { [1500, none, none] }
  for team, start in starts {
    expect results.legs(team)[1].start.map(clock => Int(clock)) == start
  }
}
