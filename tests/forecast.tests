// Forecasts for three teams on legs of 10 km. Many of these follow one race from the gun.

import ../ekiden { Book }
import ../src/entry { Entry }
import ../src/forecast { Forecast }
import ../src/pace { Target }
import ../src/race { Seconds }
import ./helpers {
  Setup, arrival, book_of, end_of, group_start, mistyped_leader, passing, results_of, ten_km, time,
}

const three_legs = Setup { ..ten_km, leg_count: 3 }

fn arrivals(forecast: Forecast) -> List<Seconds?> { forecast.rows.map(row => row.arrival) }

fn margins(forecast: Forecast) -> List<Int?> { forecast.rows.map(row => row.margin) }

fn forecasts(book: Book) -> List<Forecast> {
  List.filled_by(3, leg => book.results().forecast(leg))
}

fn at_halfway() -> Book {
  var book = book_of([], three_legs)
  for team, clock in [time(15), time(16), time(18)] {
    _ = book.enter(passing(team, 0, 5000, clock))
  }

  book
}

fn with_plans() -> Book {
  var book = at_halfway()
  book.set_plan(none, 1, time(30))
  book.set_plan(2, 1, time(34))
  book
}

fn with_leader_in() -> Book {
  var book = with_plans()
  _ = book.enter(arrival(0, 0, time(30, 40), three_legs))
  book
}

test "the cutoff is estimated before the leader is in" {
  results = at_halfway().results()
  first = results.forecast(0)
  expect first.cutoff == :estimated(time(35)) and first.is_complete
  expect first.rows.map(row => row.team) == [0, 1, 2]
  expect arrivals(first) == [time(30), time(32), time(36)]
  expect margins(first) == [300, 180, -60]
  expect first.rows[2].pace is :needed(target) and target.seconds_per_km == time(3, 23)
  expect results.pace(2, 0) == :unknown

  second = results.forecast(1)
  expect second.cutoff == :unknown and not second.is_complete
  expect arrivals(second) == [none, none, none]
}

test "plans carry the forecast to a later exchange, and give no result" {
  results = with_plans().results()
  second = results.forecast(1)
  expect arrivals(second) == [time(60), time(62), time(69)]
  expect second.cutoff == :estimated(time(65))
  expect second.rows[2].margin == -240
  expect second.rows[2].pace == :needed(Target {
    cutoff: time(65),
    meters_left: 10_000,
    seconds_left: 1799,
    seconds_per_km: time(2, 59),
  })

  at = end_of(each(0, 1), three_legs)
  expect results.legs(each(0..3))[at.leg].total is none
  expect (results.standings(at).rows + results.road_order(at).rows).all(row => row.place is none)
}

test "the cutoff is firm once the leader is in" {
  results = with_leader_in().results()
  first = results.forecast(0)
  expect first.cutoff == :firm(time(35, 40))
  expect margins(first) == [300, 220, -20]
  expect first.rows[0].pace == :handed_over
  expect first.rows[2].pace is :needed(target) and target.seconds_per_km == time(3, 31)
  expect first.rows[2].pace == results.pace(2, 0)

  second = results.forecast(1)
  expect arrivals(second) == [time(60, 40), time(62), time(69, 40)]
  expect second.cutoff == :estimated(time(65, 40))
}

test "a team that was sent off has no expected arrival, and leaves the cutoff firm" {
  var book = with_leader_in()
  _ = book.enter(arrival(1, 0, time(32, 10), three_legs))
  _ = book.enter(group_start(1, time(35, 40), [2]))
  first = book.results().forecast(0)
  expect first.cutoff == :firm(time(35, 40)) and first.is_complete
  expect first.rows[2].arrival is none and first.rows[2].margin is none
  expect first.rows[2].pace == :sent_off
  expect arrivals(book.results().forecast(1)) == [time(60, 40), time(62, 10), time(69, 40)]
}

test "a disputed runner is left out of the estimate until that's put right" {
  var book = at_halfway()
  slip = book.enter(passing(0, 0, 5000, time(15, 1)))
  first = book.results().forecast(0)
  expect first.rows[0].arrival is none and first.rows[0].margin is none
  expect first.rows[0].pace == :unknown
  expect first.cutoff == :estimated(time(37)) and not first.is_complete

  book.withdraw(slip)
  expect forecasts(book) == forecasts(at_halfway())
}

test "a missed exchange time makes the cutoff unknown, but the next runner is still followed" {
  var book = with_leader_in()
  _ = book.enter(passing(1, 1, 2000, time(38)))
  first = book.results().forecast(0)
  expect first.cutoff == :unknown and first.rows[1].arrival is none

  second = book.results().forecast(1)
  expect arrivals(second) == [time(60, 40), time(62), none]
  expect second.cutoff == :estimated(time(65, 40)) and not second.is_complete

  _ = book.enter(passing(1, 1, 5000, time(47, 30)))
  expect book.results().forecast(1).rows[1].arrival == time(63, 20)
  expect book.results().legs(1)[1].total is none
}

test "an arrival is rounded up, and is no faster than the fastest pace" {
  var book = book_of([], three_legs)
  _ = book.enter(passing(0, 0, 3000, time(9, 1)))
  _ = book.enter(passing(1, 0, 5, 0))
  first = book.results().forecast(0)
  expect arrivals(first) == [time(30, 4), time(20), none]
  expect first.cutoff == :estimated(time(25)) and not first.is_complete
  expect first.rows[2].margin is none
  expect first.rows[2].pace is :needed(target) and target.seconds_per_km == time(2, 29)
}

test "a refused plan changes no forecast, and a cleared one gives way to the default" {
  var book = with_plans()
  expect book.set_plan(each(some(2), none), 1, time(19, 59)) fails :plan_too_fast
  expect book.set_plan(3, 1, time(30)) fails :no_such_team
  expect book.set_plan(2, 3, time(30)) fails :no_such_leg
  expect forecasts(book) == forecasts(with_plans())

  book.set_plan(2, 1, none)
  row = book.results().forecast(1).rows[2]
  expect row.arrival == time(65) and row.margin == 0

  book.set_plan(2, 1, time(20))
  expect book.history().size == 3
}

test "a forecast is part of the snapshot" {
  var book = with_plans()
  before = book.results()
  book.set_plan(none, 1, time(25))
  expect before.forecast(1) == with_plans().results().forecast(1)
  expect book.results().forecast(1).cutoff == :estimated(time(60))
  expect before.forecast(each(-1, 3)) fails :no_such_leg
}

test "a leg with no cutoff has arrivals but no margins, and sends nobody off" {
  var book = with_plans()
  book.set_plan(none, 2, time(30))
  book.set_cutoff(1, :no_cutoff)
  last = book.results().forecast(2)
  expect last.cutoff == :no_cutoff and last.is_complete
  expect arrivals(last) == [time(90), time(92), time(99)]
  expect margins(last) == [none, none, none]
  expect last.rows.all(row => row.pace == :no_cutoff)
}

test "a fixed cutoff is firm from the gun, but doesn't stand in for an unknown arrival" {
  var book = book_of([], three_legs)
  book.set_cutoff(0, :at(time(33)))
  book.set_plan(0, 0, time(34))
  book.set_plan(none, 1, time(30))
  first = book.results().forecast(0)
  expect first.cutoff == :firm(time(33)) and first.is_complete
  expect margins(first) == [-60, none, none]
  expect arrivals(book.results().forecast(1)) == [time(63), none, none]
}

test "a pace from the expected start needs no plan, and may be out of reach" {
  var book = at_halfway()
  book.set_cutoff(1, :at(time(52, 1)))
  rows = book.results().forecast(1).rows
  expect rows.all(row => row.arrival is none)
  expect rows[1].pace is :needed(Target { seconds_per_km: 120, .. })
  expect rows[2].pace is :out_of_reach(_)
}

test "a disputed runner isn't forecast from the expected start" {
  var book = with_plans()
  book.set_cutoff(0, :at(time(35)))
  for clock in [time(40), time(41)] { _ = book.enter(passing(0, 1, 2000, clock)) }
  row = book.results().forecast(1).rows[0]
  expect row.arrival is none and row.pace == :unknown
}

test "an arrival past the clock's limit is unknown" {
  var book = book_of([], three_legs)
  book.set_plan(0, 0, Seconds.max_value())
  book.set_plan(none, 1, time(20))
  _ = book.enter(passing(1, 0, 1, 214_749))
  first = book.results().forecast(0)
  expect arrivals(first) == [Seconds.max_value(), none, none]
  expect first.cutoff == :estimated(Int(Seconds.max_value()) + 300)
  expect arrivals(book.results().forecast(1)) == [none, none, none]
}

test "a leader who's named in a group start by mistake doesn't make the runner-up's cutoff firm" {
  var book = with_leader_in()
  _ = book.enter(arrival(1, 0, time(32, 10), three_legs))
  _ = book.enter(group_start(1, time(35, 40), [0]))
  expect book.results().forecast(0).cutoff == :unknown
}

test "a flagged group start doesn't show that a team with no arrival time was trailing" {
  results = results_of(
    [
      arrival(1, 0, time(33), ten_km),
      passing(0, 1, 2000, time(36)),
      group_start(1, each(time(35), time(3, 50)), [0]),
    ],
    ten_km,
  )
  expect results.flags().any(flag => flag.line == 2 or flag.other_line == 2)

  forecast = results.forecast(0)
  expect forecast.cutoff == :unknown and not forecast.is_complete
  expect forecast.rows[1].margin is none
}

test "a team counts as sent off only while the runner who was sent off isn't disputed" {
  (leader_in, cutoff) = each(
    (book_of([arrival(0, 0, time(30), ten_km)], ten_km), time(35)),
    (with_leader_in(), time(35, 40)),
  )

  var book = copy leader_in
  _ = book.enter(group_start(1, cutoff, [2]))
  slip = book.enter(passing(2, 1, 5000, time(36)))
  expect book.results().flags().map(flag => flag.line) == [slip]
  expect book.results().legs(2)[1].is_disputed
  expect book.results().forecast(0).cutoff == :unknown

  book.withdraw(slip)
  expect book.results().forecast(0).cutoff == :firm(cutoff)

  for clock in [time(18), time(18, 1)] { _ = book.enter(passing(2, 0, 5000, clock)) }
  forecast = book.results().forecast(0)
  expect forecast.cutoff == :firm(cutoff) and forecast.is_complete

  // This flag doesn't name the group start, but it's about the same runner.
  for clock in [time(50), time(50, 1)] { _ = book.enter(passing(2, 1, 5000, clock)) }
  expect book.results().forecast(0).cutoff == :unknown
}

test "a disputed runner makes the cutoff an estimate, and the others still get a pace to it" {
  var book = book_of(mistyped_leader(), ten_km)
  halfway = book.enter(passing(2, 0, 5000, time(18)))
  forecast = book.results().forecast(0)
  expect forecast.cutoff == :estimated(time(38)) and not forecast.is_complete
  expect margins(forecast) == [none, 300, 120]
  expect forecast.rows[2].pace is :needed(Target { seconds_per_km: 239, .. })

  _ = book.correct(halfway, passing(2, 0, 5000, time(30)))
  expect book.results().forecast(0).rows[2].pace is :out_of_reach(_)
}

test "a cutoff behind the leader is no later than the group start" {
  var book = book_of([group_start(1, time(35), [2])], ten_km)
  steps: List<(Entry, Seconds, List<Int?>)> = [
    (arrival(2, 0, time(36), ten_km), time(35), [none, none, -60]),
    (arrival(1, 0, time(33), ten_km), time(35), [none, 120, -60]),
    (arrival(0, 0, time(29), ten_km), time(34), [300, 60, -120]),
  ]
  for (entry, cutoff, expected) in steps {
    _ = book.enter(entry)
    forecast = book.results().forecast(0)
    expect forecast.cutoff == :firm(cutoff)
    expect margins(forecast) == expected
    expect book.results().flags() == []
  }
}

test "an estimated cutoff is no later than the group start either" {
  forecast = results_of(mistyped_leader() + [group_start(1, time(35), [2])], ten_km).forecast(0)
  expect forecast.cutoff == :estimated(time(35)) and not forecast.is_complete
  expect forecast.rows[1].margin == 120
}

test "of two waves, the cutoff goes by the first that's known" {
  var book = book_of(
    [
      arrival(0, 0, time(30), ten_km),
      group_start(1, time(34), [1]),
      group_start(1, time(32), [2]),
      arrival(2, 0, time(36), ten_km),
    ],
    ten_km,
  )
  expect book.results().forecast(0).cutoff == :firm(time(32))

  _ = book.enter(arrival(2, 1, time(33), ten_km))
  expect book.results().forecast(0).cutoff == :firm(time(34))
}

// This is one of the limits in README.md.
test "with no leader entered, the cutoff is too late while the group start's runner is disputed" {
  var book = book_of([group_start(1, time(35), [2]), arrival(2, 0, time(36), ten_km)], ten_km)
  slip = book.enter(passing(2, 1, 5000, time(36)))
  expect book.results().flags().map(flag => flag.line) == [slip]

  disputed = book.results().forecast(0)
  expect disputed.cutoff == :firm(time(41)) and disputed.is_complete
  expect disputed.rows[2].margin == 300

  book.withdraw(slip)
  put_right = book.results().forecast(0)
  expect put_right.cutoff == :firm(time(35)) and put_right.rows[2].margin == -60
}

test "a group start leaves an unknown cutoff unknown, and a fixed one as set" {
  entries: List<Entry> = [group_start(1, time(35), [2])]
  expect results_of(entries, ten_km).forecast(0).cutoff == :unknown
  expect results_of(entries, Setup { ..ten_km, cutoff: :at(time(40)) }).forecast(0).cutoff
    == :firm(time(40))

  missed_leader = [arrival(1, 0, time(33), ten_km), arrival(0, 1, time(60), ten_km)]
  expect results_of(entries + missed_leader, ten_km).forecast(0).cutoff == :unknown
}
