// Slips and missed times at one exchange, in a race of three teams and two legs of 10 km.

import ../src/entry { Entry }
import ../src/flags { Flag }
import ../src/pace { Target }
import ../src/race { Seconds }
import ./helpers { Setup, arrival, book_of, end_of, group_start, passing, results_of, ten_km, time }

test "a second arrival doesn't clear the flag on a group start" {
  var book = book_of(
    [
      arrival(0, 0, time(30), ten_km),
      arrival(1, 0, time(33), ten_km),
      group_start(1, time(35), [0]),
      arrival(0, 0, time(36), ten_km),
      arrival(0, 1, time(60), ten_km),
    ],
    ten_km,
  )

  results = book.results()
  expect results.flags() == [
    Flag { problem: :two_times, team: 0, leg: 0, line: 3, other_line: 0 },
    Flag { problem: :already_arrived, team: 0, leg: 1, line: 2, other_line: 0 },
  ]
  expect results.legs(0).all(leg => leg.seconds is none and leg.is_disputed)
  expect results.forecast(0).cutoff == :unknown

  _ = book.correct(2, group_start(1, time(35), [2]))
  _ = book.correct(3, arrival(2, 0, time(36), ten_km))
  expect book.results().flags() == []
  expect book.results().legs(0).map(leg => leg.seconds) == [1800, 1800]
  expect book.results().forecast(0).cutoff == :firm(time(35))
}

test "a second arrival doesn't let a group start excuse another team's late handover" {
  var book = book_of(
    [
      arrival(0, 0, time(30), ten_km),
      arrival(1, 0, time(37), ten_km),
      arrival(2, 0, time(36), ten_km),
      arrival(1, 1, time(65), ten_km),
      group_start(1, time(53), [2]),
      arrival(2, 0, time(66), ten_km),
    ],
    Setup { ..ten_km, cutoff: :at(time(35)) },
  )

  results = book.results()
  expect results.flags() == [
    Flag { problem: :two_times, team: 2, leg: 0, line: 5, other_line: 2 },
    Flag { problem: :already_arrived, team: 2, leg: 1, line: 4, other_line: 2 },
    Flag { problem: :no_group_start, team: 1, leg: 0, line: 1, other_line: none },
  ]
  expect results.legs(1)[1].total is none
  expect results.standings(end_of(1, ten_km)).rows.all(row => row.place is none)

  book.withdraw(5)
  _ = book.correct(4, group_start(1, time(35), [1, 2]))
  expect book.results().flags() == []
  expect book.results().legs(1)[1].total == Int(time(67))
}

test "a group start's flag names the latest arrival that's before it" {
  arrivals = [time(31), time(30), time(35), time(36)].map(clock => arrival(0, 0, clock, ten_km))
  flags = results_of(arrivals + [group_start(1, time(35), [0])], ten_km).flags()
  expect flags.filter(flag => flag.problem is not :two_times)
    == [Flag { problem: :already_arrived, team: 0, leg: 1, line: 4, other_line: 0 }]
}

test "each of a runner's group starts is checked against the arrival" {
  starts = [time(29), time(35), time(36)].map(clock => group_start(1, clock, [0]))
  results = results_of(starts + [arrival(0, 0, time(30), ten_km)], ten_km)
  expect results.flags().filter(flag => flag.problem is not :two_times) == [
    Flag { problem: :already_arrived, team: 0, leg: 1, line: 1, other_line: 3 },
    Flag { problem: :already_arrived, team: 0, leg: 1, line: 2, other_line: 3 },
  ]
  expect results.legs(0)[0].seconds is none
}

test "a flagged group start doesn't show that a team with no arrival time was trailing" {
  results = results_of(
    [
      arrival(1, 0, time(33), ten_km),
      passing(0, 1, 2000, time(36)),
      group_start(1, each(time(35), time(3, 50)), [0]),
    ],
    ten_km,
  )
  expect results.flags().any(flag => flag.line == 2 or flag.other_line == 2)

  forecast = results.forecast(0)
  expect forecast.cutoff == :unknown and not forecast.is_complete
  expect forecast.rows[1].margin is none
}

test "a team counts as sent off only while the runner who was sent off isn't disputed" {
  var book = book_of([arrival(0, 0, time(30), ten_km), group_start(1, time(35), [2])], ten_km)
  slip = book.enter(passing(2, 1, 5000, time(36)))
  expect book.results().flags().map(flag => flag.line) == [slip]
  expect book.results().forecast(0).cutoff == :unknown

  book.withdraw(slip)
  expect book.results().forecast(0).cutoff == :firm(time(35))

  for clock in [time(18), time(18, 1)] { _ = book.enter(passing(2, 0, 5000, clock)) }
  forecast = book.results().forecast(0)
  expect forecast.cutoff == :firm(time(35)) and forecast.is_complete

  // This flag doesn't name the group start, but it's about the same runner.
  for clock in [time(50), time(50, 1)] { _ = book.enter(passing(2, 1, 5000, clock)) }
  expect book.results().forecast(0).cutoff == :unknown
}

// The leader's arrival at 30:00 is typed at 1,000 m, on line 1.
fn mistyped_leader() -> List<Entry> {
  [passing(0, 0, 5000, time(15)), passing(0, 0, 1000, time(30)), arrival(1, 0, time(33), ten_km)]
}

test "a disputed runner holds back today's pace, and makes the cutoff an estimate" {
  results = results_of(mistyped_leader() + [passing(2, 0, 5000, time(18))], ten_km)
  expect results.pace(2, 0) == :unknown
  expect results.pace(1, 0) == :handed_over

  forecast = results.forecast(0)
  expect forecast.cutoff == :estimated(time(38)) and not forecast.is_complete
  expect forecast.rows.map(row => row.margin) == [none, 300, 120]
  expect forecast.rows[2].pace is :needed(Target { seconds_per_km: 239, .. })
}

test "with a fixed cutoff, or once the slip is corrected, the pace is given" {
  var book = book_of(mistyped_leader() + [passing(2, 0, 5000, time(18))], ten_km)
  if each(true, false) {
    book.set_cutoff(0, :at(time(35)))
  } else {
    _ = book.correct(1, arrival(0, 0, time(30), ten_km))
  }

  forecast = book.results().forecast(0)
  expect forecast.cutoff == :firm(time(35)) and forecast.is_complete
  expect forecast.rows[2].pace is :needed(Target { seconds_per_km: 203, .. })
  expect book.results().pace(2, 0) == forecast.rows[2].pace
}

test "a disputed runner holds back a pace that's out of reach too" {
  results = results_of(mistyped_leader() + [passing(2, 0, 5000, time(30))], ten_km)
  expect results.pace(2, 0) == :unknown
  expect results.forecast(0).rows[2].pace is :out_of_reach(_)
}

test "a disputed runner on another leg holds nothing back" {
  results = results_of(
    [
      arrival(0, 0, time(30), ten_km),
      arrival(0, 1, time(60), ten_km),
      arrival(0, 1, time(61), ten_km),
    ],
    ten_km,
  )
  expect results.legs(0).map(leg => leg.is_disputed) == [false, true]
  expect results.pace(2, 0) is :needed(_)
  expect results.forecast(0).cutoff == :firm(time(35))
}

test "a cutoff behind the leader is no later than the group start" {
  var book = book_of([group_start(1, time(35), [2])], ten_km)
  steps: List<(Entry, Seconds, List<Int?>)> = [
    (arrival(2, 0, time(36), ten_km), time(35), [none, none, -60]),
    (arrival(1, 0, time(33), ten_km), time(35), [none, 120, -60]),
    (arrival(0, 0, time(29), ten_km), time(34), [300, 60, -120]),
  ]
  for (entry, cutoff, margins) in steps {
    _ = book.enter(entry)
    forecast = book.results().forecast(0)
    expect forecast.cutoff == :firm(cutoff)
    expect forecast.rows.map(row => row.margin) == margins
    expect book.results().flags() == []
  }
}

test "an estimated cutoff is no later than the group start either" {
  forecast = results_of(mistyped_leader() + [group_start(1, time(35), [2])], ten_km).forecast(0)
  expect forecast.cutoff == :estimated(time(35)) and not forecast.is_complete
  expect forecast.rows[1].margin == 120
}

test "of two waves, the cutoff goes by the first that's known" {
  var book = book_of(
    [
      arrival(0, 0, time(30), ten_km),
      group_start(1, time(34), [1]),
      group_start(1, time(32), [2]),
      arrival(2, 0, time(36), ten_km),
    ],
    ten_km,
  )
  expect book.results().forecast(0).cutoff == :firm(time(32))

  _ = book.enter(arrival(2, 1, time(33), ten_km))
  expect book.results().forecast(0).cutoff == :firm(time(34))
}

test "a group start leaves an unknown cutoff unknown, and a fixed one as set" {
  entries: List<Entry> = [group_start(1, time(35), [2])]
  expect results_of(entries, ten_km).forecast(0).cutoff == :unknown
  expect results_of(entries, Setup { ..ten_km, cutoff: :at(time(40)) }).forecast(0).cutoff
    == :firm(time(40))

  missed_leader = [arrival(1, 0, time(33), ten_km), arrival(0, 1, time(60), ten_km)]
  expect results_of(entries + missed_leader, ten_km).forecast(0).cutoff == :unknown
}
