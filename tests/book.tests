import ../ekiden { Book }
import ../src/entry { Line }
import ../src/race { Leg }
import ./helpers { arrival, book_of, group_start, passing }

test "a race needs a team, legs with a length, and a pace" {
  legs = [Leg { meters: 5000 }]
  expect Book.new(each(0, -1), legs, 120) fails :no_teams
  expect Book.new(1, [], 120) fails :no_legs
  expect Book.new(1, [Leg { meters: 5000 }, Leg { meters: 0 }], 120) fails :bad_distance
  expect Book.new(1, legs, 0) fails :bad_pace
  expect Book.new(1, legs, 1).history() == []
}

test "a cutoff needs an exchange, and can't be negative" {
  last = Leg { meters: 5000 }
  expect Book.new(1, [Leg { meters: 5000, cutoff: :at(900) }], 120) fails :no_exchange_there
  expect Book.new(1, [Leg { meters: 5000, cutoff: :at(-1) }, last], 120) fails :negative_time

  var book = book_of([])
  expect book.set_cutoff(2, :behind_leader(600)) fails :no_exchange_there
  expect book.set_cutoff(0, :behind_leader(-1)) fails :negative_time
  expect book.set_cutoff(each(-1, 3), :no_cutoff) fails :no_such_leg
}

test "entries are numbered in the order that they're written" {
  var book = book_of([])
  expect book.enter(arrival(2, 2, 3000)) == 0
  expect book.enter(group_start(1, 0, [0, 2])) == 1
  expect book.enter(passing(0, 0, 1, 0)) == 2
  entries = book.history().map(line => line.entry)
  expect entries == [arrival(2, 2, 3000), group_start(1, 0, [0, 2]), passing(0, 0, 1, 0)]
}

test "an entry that isn't about this race is refused" {
  var book = book_of([])
  expect book.enter(arrival(each(-1, 3), 0, 900)) fails :no_such_team
  expect book.enter(arrival(0, each(-1, 3), 900)) fails :no_such_leg
  expect book.enter(passing(0, 0, each(0, 5001), 900)) fails :bad_distance
  expect book.enter(arrival(0, 0, -1)) fails :negative_time
  expect book.enter(group_start(0, 900, [0])) fails :no_exchange_there
  expect book.enter(group_start(3, 900, [0])) fails :no_such_leg
  expect book.enter(group_start(1, 900, [])) fails :no_teams
  expect book.enter(group_start(1, 900, [0, 3])) fails :no_such_team
  expect book.enter(group_start(1, -1, [0])) fails :negative_time
  expect book.history() == []
}

test "corrected and withdrawn lines can still be read" {
  var book = book_of([])
  first = book.enter(arrival(0, 0, 9000))
  second = book.correct(first, arrival(1, 0, 900))
  book.withdraw(second)
  expect book.history() == [
    Line { entry: arrival(0, 0, 9000), state: :replaced_by(1) },
    Line { entry: arrival(1, 0, 900), state: :withdrawn },
  ]
}

test "a refused correction changes nothing" {
  var book = book_of([])
  stale = book.enter(arrival(0, 0, 9000))
  current = book.correct(stale, arrival(0, 0, 900))
  before = book.history()
  expect book.correct(stale, arrival(0, 0, 901)) fails :already_struck_out
  expect book.withdraw(stale) fails :already_struck_out
  expect book.correct(each(-1, 2), arrival(0, 0, 901)) fails :no_such_line
  expect book.withdraw(each(-1, 2)) fails :no_such_line
  expect book.correct(current, arrival(0, 0, -1)) fails :negative_time
  expect book.history() == before
}
