import ../ekiden { Book }
import ../src/race { Leg }
import ./helpers { arrival, group_start, new_book, passing }

test "a race needs a team, legs with a length, and a pace" {
  legs = [Leg { meters: 5000 }]
  expect Book.new(each(0, -1), legs, 120) fails :no_teams
  expect Book.new(1, [], 120) fails :no_legs
  expect Book.new(1, [Leg { meters: 5000 }, Leg { meters: 0 }], 120) fails :bad_distance
  expect Book.new(1, legs, 0) fails :bad_pace
  expect Book.new(1, legs, 1).history() == []
}

test "entries are numbered in the order that they're written" {
  var book = new_book()
  expect book.enter(arrival(2, 2, 3000)) == 0
  expect book.enter(group_start(1, 0, [0, 2])) == 1
  expect book.enter(passing(0, 0, 1, 0)) == 2
  expect book.history() == [arrival(2, 2, 3000), group_start(1, 0, [0, 2]), passing(0, 0, 1, 0)]
}

test "an entry that isn't about this race is refused" {
  var book = new_book()
  expect book.enter(arrival(each(-1, 3), 0, 900)) fails :no_such_team
  expect book.enter(arrival(0, each(-1, 3), 900)) fails :no_such_leg
  expect book.enter(passing(0, 0, each(0, 5001), 900)) fails :bad_distance
  expect book.enter(arrival(0, 0, -1)) fails :negative_time
  expect book.enter(group_start(0, 900, [0])) fails :no_exchange_there
  expect book.enter(group_start(3, 900, [0])) fails :no_such_leg
  expect book.enter(group_start(1, 900, [])) fails :no_teams
  expect book.enter(group_start(1, 900, [0, 3])) fails :no_such_team
  expect book.enter(group_start(1, -1, [0])) fails :negative_time
  expect book.history() == []
}
