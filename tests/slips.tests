// Slips and missed times at one exchange, in a race of three teams and two legs of 10 km.

import ../ekiden { Book }
import ../src/entry { Entry }
import ../src/flags { Flag }
import ../src/pace { Target }
import ../src/race { Checkpoint, Cutoff, Leg, Seconds }
import ./helpers { group_start, passing, time }

fn book_with(entries: [Entry], cutoff: Cutoff = :behind_leader(300)) -> Book {
  var book = Book.new(3, [Leg { meters: 10_000, cutoff }, Leg { meters: 10_000 }], 120)
  for entry in entries { _ = book.enter(entry) }
  book
}

fn arrives(team: Int, clock: Seconds) -> Entry { passing(team, 0, 10_000, clock) }

fn sent_off(teams: [Int], clock: Seconds) -> Entry { group_start(1, clock, teams) }

fn finishes(team: Int, clock: Seconds) -> Entry { passing(team, 1, 10_000, clock) }

test "a second arrival doesn't clear the flag on a group start" {
  var book = book_with([
    arrives(0, time(30)),
    arrives(1, time(33)),
    sent_off([0], time(35)),
    arrives(0, time(36)),
    finishes(0, time(60)),
  ])

  results = book.results()
  expect results.flags() == [
    Flag { problem: :two_times, team: 0, leg: 0, line: 3, other_line: 0 },
    Flag { problem: :already_arrived, team: 0, leg: 1, line: 2, other_line: 0 },
  ]
  expect results.legs(0).all(leg => leg.seconds is none and leg.is_disputed)
  expect results.forecast(0).cutoff == :unknown

  _ = book.correct(2, sent_off([2], time(35)))
  _ = book.correct(3, arrives(2, time(36)))
  expect book.results().flags() == []
  expect book.results().legs(0).map(leg => leg.seconds) == [1800, 1800]
  expect book.results().forecast(0).cutoff == :firm(time(35))
}

test "a second arrival doesn't let a group start excuse another team's late handover" {
  var book = book_with(
    [
      arrives(0, time(30)),
      arrives(1, time(37)),
      arrives(2, time(36)),
      finishes(1, time(65)),
      sent_off([2], time(53)),
      arrives(2, time(66)),
    ],
    :at(time(35)),
  )

  results = book.results()
  expect results.flags() == [
    Flag { problem: :two_times, team: 2, leg: 0, line: 5, other_line: 2 },
    Flag { problem: :already_arrived, team: 2, leg: 1, line: 4, other_line: 2 },
    Flag { problem: :no_group_start, team: 1, leg: 0, line: 1, other_line: none },
  ]
  expect results.legs(1)[1].total is none
  expect results.standings(Checkpoint { leg: 1, meters: 10_000 }).rows.all(row => row.place is none)

  book.withdraw(5)
  _ = book.correct(4, sent_off([1, 2], time(35)))
  expect book.results().flags() == []
  expect book.results().legs(1)[1].total == Int(time(67))
}

test "a group start's flag names the latest arrival that's before it" {
  arrivals = [time(31), time(30), time(35), time(36)].map(clock => arrives(0, clock))
  flags = book_with(arrivals + [sent_off([0], time(35))]).results().flags()
  expect flags.filter(flag => flag.problem is not :two_times)
    == [Flag { problem: :already_arrived, team: 0, leg: 1, line: 4, other_line: 0 }]
}

test "each of a runner's group starts is checked against the arrival" {
  starts = [time(29), time(35), time(36)].map(clock => sent_off([0], clock))
  results = book_with(starts + [arrives(0, time(30))]).results()
  expect results.flags().filter(flag => flag.problem is not :two_times) == [
    Flag { problem: :already_arrived, team: 0, leg: 1, line: 1, other_line: 3 },
    Flag { problem: :already_arrived, team: 0, leg: 1, line: 2, other_line: 3 },
  ]
  expect results.legs(0)[0].seconds is none
}

test "a flagged group start doesn't show that a team with no arrival time was trailing" {
  results = book_with([
    arrives(1, time(33)),
    passing(0, 1, 2000, time(36)),
    sent_off([0], each(time(35), time(3, 50))),
  ]).results()
  expect results.flags().any(flag => flag.line == 2 or flag.other_line == 2)

  forecast = results.forecast(0)
  expect forecast.cutoff == :unknown and not forecast.is_complete
  expect forecast.rows[1].margin is none
}

test "a team counts as sent off only while the runner who was sent off isn't disputed" {
  var book = book_with([arrives(0, time(30)), sent_off([2], time(35))])
  slip = book.enter(passing(2, 1, 5000, time(36)))
  expect book.results().flags().map(flag => flag.line) == [slip]
  expect book.results().forecast(0).cutoff == :unknown

  book.withdraw(slip)
  expect book.results().forecast(0).cutoff == :firm(time(35))

  for clock in [time(18), time(18, 1)] { _ = book.enter(passing(2, 0, 5000, clock)) }
  forecast = book.results().forecast(0)
  expect forecast.cutoff == :firm(time(35)) and forecast.is_complete

  // This flag doesn't name the group start, but it's about the same runner.
  for clock in [time(50), time(50, 1)] { _ = book.enter(passing(2, 1, 5000, clock)) }
  expect book.results().forecast(0).cutoff == :unknown
}

// The leader's arrival at 30:00 is typed at 1,000 m, on line 1.
fn mistyped_leader() -> List<Entry> {
  [passing(0, 0, 5000, time(15)), passing(0, 0, 1000, time(30)), arrives(1, time(33))]
}

test "a disputed runner holds back today's pace, and makes the cutoff an estimate" {
  results = book_with(mistyped_leader() + [passing(2, 0, 5000, time(18))]).results()
  expect results.pace(2, 0) == :unknown
  expect results.pace(1, 0) == :handed_over

  forecast = results.forecast(0)
  expect forecast.cutoff == :estimated(time(38)) and not forecast.is_complete
  expect forecast.rows.map(row => row.margin) == [none, 300, 120]
  expect forecast.rows[2].pace is :needed(Target { seconds_per_km: 239, .. })
}

test "with a fixed cutoff, or once the slip is corrected, the pace is given" {
  var book = book_with(mistyped_leader() + [passing(2, 0, 5000, time(18))])
  if each(true, false) {
    book.set_cutoff(0, :at(time(35)))
  } else {
    _ = book.correct(1, arrives(0, time(30)))
  }

  forecast = book.results().forecast(0)
  expect forecast.cutoff == :firm(time(35)) and forecast.is_complete
  expect forecast.rows[2].pace is :needed(Target { seconds_per_km: 203, .. })
  expect book.results().pace(2, 0) == forecast.rows[2].pace
}

test "a disputed runner holds back a pace that's out of reach too" {
  results = book_with(mistyped_leader() + [passing(2, 0, 5000, time(30))]).results()
  expect results.pace(2, 0) == :unknown
  expect results.forecast(0).rows[2].pace is :out_of_reach(_)
}

test "a disputed runner on another leg holds nothing back" {
  results =
    book_with([arrives(0, time(30)), finishes(0, time(60)), finishes(0, time(61))]).results()
  expect results.legs(0).map(leg => leg.is_disputed) == [false, true]
  expect results.pace(2, 0) is :needed(_)
  expect results.forecast(0).cutoff == :firm(time(35))
}

test "a cutoff behind the leader is no later than the group start" {
  var book = book_with([sent_off([2], time(35))])
  steps: List<(Entry, Seconds, List<Int?>)> = [
    (arrives(2, time(36)), time(35), [none, none, -60]),
    (arrives(1, time(33)), time(35), [none, 120, -60]),
    (arrives(0, time(29)), time(34), [300, 60, -120]),
  ]
  for (entry, cutoff, margins) in steps {
    _ = book.enter(entry)
    forecast = book.results().forecast(0)
    expect forecast.cutoff == :firm(cutoff)
    expect forecast.rows.map(row => row.margin) == margins
    expect book.results().flags() == []
  }
}

test "an estimated cutoff is no later than the group start either" {
  forecast = book_with(mistyped_leader() + [sent_off([2], time(35))]).results().forecast(0)
  expect forecast.cutoff == :estimated(time(35)) and not forecast.is_complete
  expect forecast.rows[1].margin == 120
}

test "of two waves, the cutoff goes by the first that's known" {
  var book = book_with([
    arrives(0, time(30)),
    sent_off([1], time(34)),
    sent_off([2], time(32)),
    arrives(2, time(36)),
  ])
  expect book.results().forecast(0).cutoff == :firm(time(32))

  _ = book.enter(finishes(2, time(33)))
  expect book.results().forecast(0).cutoff == :firm(time(34))
}

test "a group start leaves an unknown cutoff unknown, and a fixed one as set" {
  entries: List<Entry> = [sent_off([2], time(35))]
  expect book_with(entries).results().forecast(0).cutoff == :unknown
  expect book_with(entries, :at(time(40))).results().forecast(0).cutoff == :firm(time(40))

  missed_leader = [arrives(1, time(33)), finishes(0, time(60))]
  expect book_with(entries + missed_leader).results().forecast(0).cutoff == :unknown
}
