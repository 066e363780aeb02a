import ../ekiden { Book }
import ../src/race { Leg }
import ./helpers { book_of }

test "a team goes by its own plan, or else by the leg's default" {
  var book = book_of([])
  book.set_plan(2, 1, 1000)
  book.set_plan(none, 1, 900)
  expect book.plans.for_runner(2, 1) == 1000
  expect book.plans.for_runner(0, 1) == 900
  expect book.plans.for_runner(2, each(0, 2)) is none
  expect book.history() == []
}

test "a plan can be replaced or cleared, which leaves the others alone" {
  var book = book_of([])
  book.set_plan(none, 1, 900)
  book.set_plan(1, 1, 1000)
  book.set_plan(2, 1, 1000)
  book.set_plan(2, 1, 1100)
  book.set_plan(1, 1, none)
  expect book.plans.for_runner(1, 1) == 900

  book.set_plan(none, 1, none)
  book.set_plan(0, 1, none)
  expect book.plans.for_runner(each(0, 1), 1) is none
  expect book.plans.for_runner(2, 1) == 1100
}

test "a plan needs a team and a leg of this race, and a possible pace" {
  var book = book_of([])
  book.set_plan(0, 0, 600)
  before = copy book
  expect book.set_plan(each(-1, 3), 0, each(some(900), none)) fails :no_such_team
  expect book.set_plan(none, each(-1, 3), each(some(900), none)) fails :no_such_leg
  expect book.set_plan(0, 0, each(599, 0, -1)) fails :plan_too_fast
  expect book == before
}

test "a plan can't beat the race's own fastest pace by a fraction of a second" {
  var book = Book.new(1, [Leg { meters: 3333 }], 150)  // That takes 499.95 seconds.
  expect book.set_plan(0, 0, 499) fails :plan_too_fast
  book.set_plan(0, 0, 500)
}
