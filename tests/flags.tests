import ../src/entry { Entry }
import ../src/flags { Flag, Problem }
import ./helpers {
  Setup, arrival, book_of, end_of, five_km, group_start, passing, results_of, ten_km, time,
}

fn problems(entries: [Entry]) -> List<Problem> {
  results_of(entries).flags().map(flag => flag.problem)
}

test "two timekeepers may agree, but not disagree" {
  expect problems([arrival(1, 0, 900), arrival(1, 0, 900)]) == []
  expect problems([group_start(1, 900, [0, 0]), group_start(1, 900, [0, 1])]) == []
  expect problems([group_start(1, 900, [0]), group_start(1, 901, [0, 1])]) == [:two_times]
  expect results_of([arrival(1, 0, 901), arrival(1, 0, 900)]).flags()
    == [Flag { problem: :two_times, team: 1, leg: 0, line: 0, other_line: 1 }]
}

test "a time that was entered twice is flagged once, on the first line that stands" {
  var book =
    book_of([arrival(0, 0, 900), arrival(0, 0, 900), arrival(0, 1, 901), arrival(0, 1, 901)])
  expect book.results().flags()
    == [Flag { problem: :too_fast, team: 0, leg: 1, line: 2, other_line: 0 }]
  book.withdraw(0)
  book.withdraw(2)
  expect book.results().flags()
    == [Flag { problem: :too_fast, team: 0, leg: 1, line: 3, other_line: 1 }]
}

test "a team's times can't go backward, even past a missed exchange" {
  expect problems([passing(0, 0, 1000, 901), arrival(0, 0, 900)]) == [:out_of_order]
  expect problems([arrival(0, 0, 5000), arrival(0, 2, 4000)]) == [:out_of_order]
  expect problems([group_start(1, 900, [0]), passing(0, 1, 10, 899)]) == [:out_of_order]
  expect problems([arrival(0, 0, 5000), arrival(1, 1, 1800)]) == []
}

test "the fastest pace is possible, and a second less isn't" {
  expect problems([arrival(0, 0, 600), passing(0, 2, 1000, 1320)]) == []
  expect problems([arrival(0, 0, 600), passing(0, 2, 1000, 1319)]) == [:too_fast]
  expect problems([group_start(1, 900, [0]), arrival(0, 1, 1499)]) == [:too_fast]
  expect results_of([arrival(2, 0, 599)]).flags()
    == [Flag { problem: :too_fast, team: 2, leg: 0, line: 0, other_line: none }]
}

test "what's too fast depends on the race's own fastest pace" {
  (fastest_pace, least) = each((i32(60), i32(300)), (i32(200), i32(1000)))
  setup = Setup { ..five_km, fastest_pace }
  expect results_of([arrival(0, 0, least)], setup).flags() == []
  expect results_of([arrival(0, 0, least - 1)], setup).flags()
    == [Flag { problem: :too_fast, team: 0, leg: 0, line: 0, other_line: none }]
}

test "two spots that are a few strides apart can share a second" {
  expect problems([passing(0, 0, 4995, 900), arrival(0, 0, 900)]) == []
}

test "checkpoints along the way don't excuse a leg that's too fast" {
  expect results_of([passing(0, 0, 1004, 120), arrival(0, 0, 599)]).flags()
    == [Flag { problem: :too_fast, team: 0, leg: 0, line: 1, other_line: none }]

  so_far = [each(arrival(0, 0, 900), group_start(1, 900, [0])), passing(0, 1, 1004, 1020)]
  expect problems(so_far + [arrival(0, 1, 1500)]) == []
  expect results_of(so_far + [arrival(0, 1, 1499)]).flags()
    == [Flag { problem: :too_fast, team: 0, leg: 1, line: 2, other_line: 0 }]
}

test "a flagged time doesn't vouch for an impossible one after it" {
  var book = book_of([arrival(0, 0, 90), arrival(0, 1, 700), arrival(1, 1, 1800)])
  book.set_cutoff(1, :behind_leader(300))
  expect book.results().flags() == [
    Flag { problem: :too_fast, team: 0, leg: 0, line: 0, other_line: none },
    Flag { problem: :too_fast, team: 0, leg: 1, line: 1, other_line: none },
  ]
  expect book.results().road_order(end_of(1)).rows.map(row => row.seconds) == [1800, none, none]
}

test "after a flagged group start, a time is flagged only if no start would explain it" {
  starts = [group_start(1, 5000, [0]), group_start(1, 600, [0]), passing(0, 1, 1, 600)]
  expect problems(starts + [arrival(0, 2, 1799)]) == [:two_times, :out_of_order, :too_fast]
  expect problems(starts + [arrival(0, 2, 1800)]) == [:two_times, :out_of_order]
}

test "one time that's far too late doesn't flag all that follow it" {
  expect problems([arrival(0, 0, 9000), arrival(0, 1, 1800), arrival(0, 2, 2700)])
    == [:out_of_order]
}

test "a runner who was sent off may pass a checkpoint before the teammate is in" {
  expect problems([group_start(1, 900, [0]), arrival(0, 0, 2000), arrival(0, 1, 1800)]) == []
}

test "a runner isn't sent off once the sash has arrived" {
  expect problems([arrival(0, 0, 899), group_start(1, 900, [0])]) == [:already_arrived]
  expect problems([arrival(0, 0, 900), group_start(1, 900, [0])]) == []
  expect problems([passing(0, 0, 4000, 800), group_start(1, 900, [0])]) == []
}

test "a second arrival doesn't clear the flag on a group start" {
  var book = book_of(
    [
      arrival(0, 0, time(30), ten_km),
      arrival(1, 0, time(33), ten_km),
      group_start(1, time(35), [0]),
      arrival(0, 0, time(36), ten_km),
      arrival(0, 1, time(60), ten_km),
    ],
    ten_km,
  )

  results = book.results()
  expect results.flags() == [
    Flag { problem: :two_times, team: 0, leg: 0, line: 3, other_line: 0 },
    Flag { problem: :already_arrived, team: 0, leg: 1, line: 2, other_line: 0 },
  ]
  expect results.legs(0).all(leg => leg.seconds is none and leg.is_disputed)
  expect results.forecast(0).cutoff == :unknown

  _ = book.correct(2, group_start(1, time(35), [2]))
  _ = book.correct(3, arrival(2, 0, time(36), ten_km))
  expect book.results().flags() == []
  expect book.results().legs(0).map(leg => leg.seconds) == [1800, 1800]
  expect book.results().forecast(0).cutoff == :firm(time(35))
}

test "a group start's flag names the latest arrival that's before it" {
  arrivals = [time(31), time(30), time(35), time(36)].map(clock => arrival(0, 0, clock, ten_km))
  flags = results_of(arrivals + [group_start(1, time(35), [0])], ten_km).flags()
  expect flags.filter(flag => flag.problem is not :two_times)
    == [Flag { problem: :already_arrived, team: 0, leg: 1, line: 4, other_line: 0 }]
}

test "each of a runner's group starts is checked against the arrival" {
  starts = [time(29), time(35), time(36)].map(clock => group_start(1, clock, [0]))
  results = results_of(starts + [arrival(0, 0, time(30), ten_km)], ten_km)
  expect results.flags().filter(flag => flag.problem is not :two_times) == [
    Flag { problem: :already_arrived, team: 0, leg: 1, line: 1, other_line: 3 },
    Flag { problem: :already_arrived, team: 0, leg: 1, line: 2, other_line: 3 },
  ]
  expect results.legs(0)[0].seconds is none
}

test "correcting or withdrawing a line clears its flag" {
  var book = book_of([arrival(0, 0, 90), arrival(1, 0, 900), arrival(1, 0, 950)])
  expect book.results().flags().size == 2
  _ = book.correct(0, arrival(0, 0, 900))
  book.withdraw(2)
  expect book.results().flags() == []
}

test "a runner isn't sent off before any team could have reached the exchange" {
  (leg, least) = each((1, i32(600)), (2, i32(1200)))
  expect problems([group_start(leg, least, [0])]) == []

  results = results_of([group_start(leg, least - 1, [0]), arrival(0, leg, 2400)])
  expect results.flags()
    == [Flag { problem: :sent_off_too_soon, team: 0, leg, line: 0, other_line: none }]
  expect results.legs(0)[leg].seconds is none
}
