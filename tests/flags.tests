import ../src/entry { Entry }
import ../src/flags { Flag, Problem }
import ./helpers { arrival, book_of, group_start, passing, results_of }

fn problems(entries: [Entry]) -> List<Problem> {
  results_of(entries).flags().map(flag => flag.problem)
}

test "two timekeepers may agree, but not disagree" {
  expect problems([arrival(1, 0, 900), arrival(1, 0, 900)]) == []
  expect problems([group_start(1, 900, [0, 0]), group_start(1, 900, [0, 1])]) == []
  expect problems([group_start(1, 900, [0]), group_start(1, 901, [0, 1])]) == [:two_times]
  expect results_of([arrival(1, 0, 901), arrival(1, 0, 900)]).flags()
    == [Flag { problem: :two_times, team: 1, leg: 0, line: 0, other_line: 1 }]
}

test "a team's times can't go backward, even past a missed exchange" {
  expect problems([passing(0, 0, 1000, 901), arrival(0, 0, 900)]) == [:out_of_order]
  expect problems([arrival(0, 0, 5000), arrival(0, 2, 4000)]) == [:out_of_order]
  expect problems([group_start(1, 900, [0]), passing(0, 1, 10, 899)]) == [:out_of_order]
  expect problems([arrival(0, 0, 5000), arrival(1, 1, 1800)]) == []
}

test "the fastest pace is possible, and a second less isn't" {
  expect problems([arrival(0, 0, 600), passing(0, 2, 1000, 1320)]) == []
  expect problems([arrival(0, 0, 600), passing(0, 2, 1000, 1319)]) == [:too_fast]
  expect problems([group_start(1, 900, [0]), arrival(0, 1, 1499)]) == [:too_fast]
  expect results_of([arrival(2, 0, 599)]).flags()
    == [Flag { problem: :too_fast, team: 2, leg: 0, line: 0, other_line: none }]
}

test "what's too fast depends on the race's own fastest pace" {
  (fastest_pace, least) = each((i32(60), i32(300)), (i32(200), i32(1000)))
  expect book_of([arrival(0, 0, least)], fastest_pace: fastest_pace).results().flags() == []
  expect book_of([arrival(0, 0, least - 1)], fastest_pace: fastest_pace).results().flags()
    == [Flag { problem: :too_fast, team: 0, leg: 0, line: 0, other_line: none }]
}

test "two spots that are a few strides apart can share a second" {
  expect problems([passing(0, 0, 4995, 900), arrival(0, 0, 900)]) == []
}

test "a runner who was sent off may pass a checkpoint before the teammate is in" {
  expect problems([group_start(1, 900, [0]), arrival(0, 0, 2000), arrival(0, 1, 1800)]) == []
}

test "a runner isn't sent off once the sash has arrived" {
  expect problems([arrival(0, 0, 899), group_start(1, 900, [0])]) == [:already_arrived]
  expect problems([arrival(0, 0, 900), group_start(1, 900, [0])]) == []
  expect problems([passing(0, 0, 4000, 800), group_start(1, 900, [0])]) == []
}

test "correcting or withdrawing a line clears its flag" {
  var book = book_of([arrival(0, 0, 90), arrival(1, 0, 900), arrival(1, 0, 950)])
  expect book.results().flags().size == 2
  _ = book.correct(0, arrival(0, 0, 900))
  book.withdraw(2)
  expect book.results().flags() == []
}
