import ../src/flags { Flag }
import ./helpers {
  Setup, arrival, book_of, end_of, five_km, group_start, passing, results_of, ten_km, time,
}

test "a forgotten group start is flagged, and doesn't put the team ahead" {
  var book =
    book_of([arrival(0, 0, 900), arrival(1, 0, 1201), arrival(0, 1, 2100), arrival(1, 1, 2050)])
  book.set_cutoff(0, each(:at(1100), :behind_leader(200)))
  expect book.results().flags()
    == [Flag { problem: :no_group_start, team: 1, leg: 0, line: 1, other_line: none }]
  expect book.results().standings(end_of(1)).rows.map(row => row.seconds) == [2100, none, none]

  _ = book.enter(group_start(1, 1100, [1]))
  expect book.results().flags() == []
  expect book.results().standings(end_of(1)).rows.map(row => row.seconds) == [2100, 2151, none]
}

test "a forgotten group start is flagged at a later exchange too" {
  var book = book_of([
    arrival(0, 0, 900),
    arrival(0, 1, 1800),
    arrival(0, 2, 3000),
    arrival(1, 0, 950),
    arrival(1, 1, 2101),
    arrival(1, 2, 2950),
  ])

  book.set_cutoff(1, each(:at(2000), :behind_leader(200)))
  expect book.results().flags()
    == [Flag { problem: :no_group_start, team: 1, leg: 1, line: 4, other_line: none }]
  expect book.results().standings(end_of(2)).rows.map(row => row.seconds) == [3000, none, none]

  start = book.enter(group_start(2, 2000, [2]))
  expect book.results().flags()
    == [Flag { problem: :left_out_of_group_start, team: 1, leg: 1, line: 4, other_line: start }]

  _ = book.correct(start, group_start(2, 2000, [1, 2]))
  expect book.results().standings(end_of(2)).rows.map(row => row.seconds) == [3000, 3051, none]
}

test "a handover stands if the cutoff is extended to its second, or waived" {
  var book = book_of([arrival(0, 0, 900), arrival(1, 0, 1201)])
  book.set_cutoff(0, :at(1200))
  expect book.results().flags().size == 1
  book.set_cutoff(0, each(:at(1201), :behind_leader(301), :no_cutoff))
  expect book.results().flags() == []
}

test "a team that a group start should have named is flagged" {
  results = results_of([group_start(1, 1100, [2]), arrival(0, 0, 1100), arrival(1, 0, 1101)])
  expect results.flags()
    == [Flag { problem: :left_out_of_group_start, team: 1, leg: 0, line: 2, other_line: 0 }]
  expect results.legs(each(1, 2))[1].start is none
}

test "a flag on a group start that's split over lines names one, and disputes all its runners" {
  starts = [2, 1, 3].map(team => group_start(1, time(35), [team]))
  setup = Setup { ..ten_km, team_count: 4 }
  results = results_of(starts + [arrival(0, 0, time(36), setup)], setup)
  expect results.flags()
    == [Flag { problem: :left_out_of_group_start, team: 0, leg: 0, line: 3, other_line: 1 }]
  expect results.legs(each(1, 2, 3))[1].is_disputed
}

test "a handover that the officials allowed after a group start can be recorded" {
  results = results_of([group_start(1, 1100, [2]), arrival(1, 0, 1105), group_start(1, 1105, [1])])
  expect results.flags() == []
  expect results.legs(1)[1].start == 1105
}

test "a group start that's held back overrides the cutoff" {
  var book = book_of([arrival(0, 0, 1150), group_start(1, 1200, [1])])
  book.set_cutoff(0, :at(1100))
  expect book.results().flags() == []
}

test "a flagged group start doesn't excuse a late handover" {
  var book = book_of([
    arrival(0, 0, 900),
    arrival(1, 0, 1201),
    arrival(2, 0, 1300),
    arrival(0, 1, 2100),
    arrival(1, 1, 2050),
    group_start(1, 11_000, [2]),
  ])

  book.set_cutoff(0, each(:at(1100), :behind_leader(200)))
  expect book.results().flags() == [
    Flag { problem: :already_arrived, team: 2, leg: 1, line: 5, other_line: 2 },
    Flag { problem: :no_group_start, team: 1, leg: 0, line: 1, other_line: none },
  ]
  expect book.results().standings(end_of(1)).rows.map(row => row.seconds) == [2100, none, none]

  _ = book.correct(5, group_start(1, 1250, [2]))
  expect book.results().flags() == []
}

test "a second arrival doesn't let a group start excuse another team's late handover" {
  var book = book_of(
    [
      arrival(0, 0, time(30), ten_km),
      arrival(1, 0, time(37), ten_km),
      arrival(2, 0, time(36), ten_km),
      arrival(1, 1, time(65), ten_km),
      group_start(1, time(53), [2]),
      arrival(2, 0, time(66), ten_km),
    ],
    Setup { ..ten_km, cutoff: :at(time(35)) },
  )

  results = book.results()
  expect results.flags() == [
    Flag { problem: :two_times, team: 2, leg: 0, line: 5, other_line: 2 },
    Flag { problem: :already_arrived, team: 2, leg: 1, line: 4, other_line: 2 },
    Flag { problem: :no_group_start, team: 1, leg: 0, line: 1, other_line: none },
  ]
  expect results.legs(1)[1].total is none
  expect results.standings(end_of(1, ten_km)).rows.all(row => row.place is none)

  book.withdraw(5)
  _ = book.correct(4, group_start(1, time(35), [1, 2]))
  expect book.results().flags() == []
  expect book.results().legs(1)[1].total == Int(time(67))
}

test "a flagged group start still closes the exchange" {
  var book = book_of([group_start(1, 1100, [2]), arrival(2, 1, 1200), arrival(1, 0, 1101)])
  book.set_cutoff(0, each(:no_cutoff, :at(1100), :at(1500)))
  expect book.results().flags().map(flag => flag.problem) == [:too_fast, :left_out_of_group_start]
}

test "a group start still counts if only its runner's later times are flagged" {
  var book = book_of([
    arrival(0, 0, 1150),
    group_start(1, 1200, [1]),
    passing(1, 1, 2000, 1600),
    passing(1, 1, 2000, 1601),
  ])

  book.set_cutoff(0, :at(1100))
  expect book.results().flags().map(flag => flag.problem) == [:two_times]
}

test "a team may hand over between two waves" {
  entries = [group_start(1, 1000, [0]), arrival(1, 0, 1100), group_start(1, 1200, [2])]
  expect results_of(entries).flags() == []
}

test "a leader's impossible time makes nobody late" {
  var book = book_of([arrival(0, 0, 90), arrival(1, 0, 900)])
  book.set_cutoff(0, :behind_leader(200))
  expect book.results().flags().map(flag => flag.problem) == [:too_fast]
}

test "a group start that's impossibly early makes nobody late" {
  results = results_of([group_start(1, 110, [2]), arrival(0, 0, 900), arrival(1, 0, 950)])
  expect results.flags().map(flag => flag.team) == [2]
  expect results.standings(end_of(0)).rows.map(row => row.seconds) == [900, 950, none]
}

test "a leader who left in a flagged group start makes nobody late" {
  var book = book_of([
    arrival(0, 0, 1000),
    arrival(1, 0, 1101),
    group_start(1, 1100, [2]),
    arrival(2, 1, 1800),
    arrival(0, 1, 2050),
  ])

  book.set_cutoff(1, :behind_leader(200))
  expect book.results().legs(2)[1].finish is none
  expect book.results().flags().map(flag => flag.problem) == [:left_out_of_group_start]
  expect book.results().legs(0)[1].total == 2050

  _ = book.correct(2, group_start(1, 1100, [1, 2]))
  expect book.results().flags().map(flag => flag.problem) == [:no_group_start]
}

test "a group start that's flagged for leaving a team out excuses no other team" {
  var book = book_of(
    [
      group_start(1, 1300, [2]),
      arrival(0, 0, 900),
      arrival(1, 0, 1200),
      arrival(3, 0, 1380),
      arrival(0, 1, 2100),
      arrival(1, 1, 2040),
    ],
    Setup { ..five_km, team_count: 4 },
  )

  book.set_cutoff(0, each(:at(1100), :behind_leader(200)))
  expect book.results().flags() == [
    Flag { problem: :no_group_start, team: 1, leg: 0, line: 2, other_line: none },
    Flag { problem: :left_out_of_group_start, team: 3, leg: 0, line: 3, other_line: 0 },
  ]
  expect book.results().standings(end_of(1)).rows.map(row => row.seconds)
    == [2100, none, none, none]

  // Either the start was held back, or it was on time and left both teams out.
  (right, total) =
    each((group_start(1, 1300, [2, 3]), 2040), (group_start(1, 1100, [1, 2, 3]), 2140))
  _ = book.correct(0, right)
  expect book.results().flags() == []
  expect book.results().legs(1)[1].total == total
}

test "a second, later time for a group start doesn't excuse a team that it left out" {
  var book = book_of([group_start(1, 1100, [2]), arrival(1, 0, 1200), arrival(1, 1, 2040)])
  left_out = Flag { problem: :left_out_of_group_start, team: 1, leg: 0, line: 1, other_line: 0 }
  expect book.results().flags() == [left_out]

  _ = book.enter(group_start(1, 1700, [2]))
  expect book.results().flags()
    == [Flag { problem: :two_times, team: 2, leg: 1, line: 3, other_line: 0 }, left_out]
  expect book.results().legs(1)[1].total is none
}

test "recording one team's allowed handover excuses no other team" {
  var book = book_of([
    group_start(1, 1100, [2]),
    arrival(1, 0, 1200),
    arrival(0, 0, 1260),
    arrival(1, 1, 2040),
  ])
  expect book.results().flags().map(flag => flag.team) == [0, 1]

  _ = book.enter(group_start(1, 1260, [0]))
  expect book.results().flags()
    == [Flag { problem: :left_out_of_group_start, team: 1, leg: 0, line: 1, other_line: 0 }]
  expect book.results().legs(1)[1].total is none

  _ = book.correct(0, group_start(1, 1100, [1, 2]))
  expect book.results().flags() == []
  expect book.results().legs(1)[1].total == 2140
}

test "a group start still counts if just one of its teams arrived in that second" {
  var book =
    book_of([arrival(0, 0, 1150), group_start(1, 1200, [1, 2]), arrival(each(1, 2), 0, 1200)])
  book.set_cutoff(0, :at(1100))
  expect book.results().flags() == []
}
