// A race with three teams, two legs of 10 km, and a cutoff five minutes behind the leader.

import ../ekiden { Book }
import ../src/entry { Entry, Line }
import ../src/race { Checkpoint, Seconds }
import ../src/ranking { Row }
import ./helpers { arrival, book_of, end_of, group_start, passing, ten_km, time }

const halfway = Checkpoint { leg: 0, meters: 5000 }
const exchange = end_of(0, ten_km)
const finish = end_of(1, ten_km)

// A time for each team in turn.
fn times_at(at: Checkpoint, clocks: [Seconds]) -> List<Entry> {
  List.filled_by(clocks.size, team => passing(team, at.leg, at.meters, clocks[team]))
}

fn road_order(book: Book, at: Checkpoint) -> List<Seconds> {
  book.results().road_order(at).rows.filter_map(row => i32(try row.seconds))
}

fn leg_times(book: Book, team: Int) -> List<Seconds> {
  book.results().legs(team).filter_map(row => i32(try row.seconds))
}

fn standing(book: Book) -> List<Entry> {
  book.history().filter(line => line.state is :stands).map(line => line.entry)
}

test "a shift moves the road order and the estimated cutoff" {
  var book = book_of(times_at(halfway, [time(14, 40), time(15, 40), time(17, 40)]), ten_km)
  expect book.results().forecast(0).cutoff == :estimated(time(34, 20))
  expect book.shift(halfway, 20) == 3
  expect road_order(book, halfway) == [time(15), time(16), time(18)]
  expect book.results().forecast(0).cutoff == :estimated(time(35))
}

test "a shift leaves other checkpoints and later entries alone" {
  var book = book_of(times_at(halfway, [time(15, 10), time(16, 10)]), ten_km)
  _ = book.enter(passing(0, 0, 8000, time(24)))
  expect book.shift(halfway, -10) == 2
  _ = book.enter(passing(2, 0, 5000, time(18)))
  expect road_order(book, halfway) == [time(15), time(16), time(18)]
  expect road_order(book, Checkpoint { leg: 0, meters: 8000 }) == [time(24)]
}

test "at an exchange, the group start moves too" {
  var book = book_of(
    times_at(exchange, [time(29, 50), time(31, 50), time(35, 50)])
      + [group_start(1, time(34, 50), [2])]
      + times_at(finish, [time(60), time(63), time(66)]),
    ten_km,
  )
  expect book.shift(exchange, 10) == 4
  expect leg_times(book, 0) == [time(30), time(30)]
  expect leg_times(book, 1) == [time(32), time(31)]
  expect leg_times(book, 2) == [time(36), time(31)]
  expect book.results().standings(finish).rows.map(row => row.seconds) == [3600, 3780, 4020]
  expect book.results().flags() == []
}

test "a shift of the finish leaves the earlier legs alone, and both rankings follow it" {
  var book = book_of(
    [
      arrival(0, 0, time(30), ten_km),
      group_start(1, time(35), [2]),
      arrival(2, 0, time(36), ten_km),
      arrival(0, 1, time(66), ten_km),
      arrival(2, 1, time(65), ten_km),
    ],
    ten_km,
  )
  expect book.shift(finish, -10) == 2
  expect leg_times(book, 0)[0] == time(30) and leg_times(book, 2)[0] == time(36)

  unplaced = Row { team: 1, seconds: none, place: none, places_gained: none }
  standings = book.results().standings(finish)
  expect standings.rows == [
    Row { team: 0, seconds: Int(time(65, 50)), place: 1, places_gained: 0 },
    Row { team: 2, seconds: Int(time(65, 50)), place: 1, places_gained: 1 },
    unplaced,
  ]

  road = book.results().road_order(finish)
  expect road.rows == [
    Row { team: 2, seconds: Int(time(64, 50)), place: 1, places_gained: 1 },
    Row { team: 0, seconds: Int(time(65, 50)), place: 2, places_gained: -1 },
    unplaced,
  ]
  expect not standings.is_complete and not road.is_complete
}

test "a fixed cutoff stays, so a shift can make a handover late" {
  var book = book_of(times_at(exchange, [time(30), time(34, 55)]), ten_km)
  book.set_cutoff(0, :at(time(35)))
  expect book.shift(exchange, 10) == 2
  expect book.results().flags().map(flag => (flag.team, flag.problem)) == [(1, :no_group_start)]
  expect book.shift(exchange, -10) == 2
  expect book.results().flags() == []
  expect leg_times(book, 1) == [time(34, 55)]
}

test "a flagged time moves too, which can clear its flag" {
  var book = book_of(times_at(halfway, [time(9, 50)]), ten_km)
  expect book.results().flags().map(flag => flag.problem) == [:too_fast]
  expect book.shift(halfway, 20) == 1
  expect book.results().flags() == []
  expect road_order(book, halfway) == [time(10, 10)]
}

test "a shift needs a checkpoint with a time, and an amount that fits" {
  var book = book_of(times_at(halfway, [time(15)]), ten_km)
  before = copy book
  expect book.shift(Checkpoint { leg: each(-1, 2), meters: 5000 }, 10) fails :no_such_leg
  expect book.shift(Checkpoint { leg: 0, meters: each(0, 10_001) }, 10) fails :bad_distance
  expect book.shift(Checkpoint { leg: 0, meters: 4000 }, 10) fails :nothing_to_shift
  expect book.shift(halfway, 0) fails :zero_shift
  expect book.shift(halfway, -time(15, 1)) fails :negative_time
  expect book == before
}

test "a time can reach either end of the clock, and one that would pass it stops the whole shift" {
  limit = i32.max_value()
  var book = book_of(
    each(
      times_at(exchange, [1000, 2000, 900]),
      times_at(exchange, [1000, 2000]) + [group_start(1, 900, [1])],
      times_at(exchange, [1000, 900]) + [group_start(1, 2000, [1])],
    ),
    ten_km,
  )
  before = copy book
  expect book.shift(exchange, each(-901, i32.min_value())) fails :negative_time
  expect book.shift(exchange, each(limit - 1999, limit)) fails :past_clock_limit
  expect book == before
  expect book.shift(exchange, each(-900, limit - 2000)) == 3
}

test "the old times can still be read, and the new lines can be corrected" {
  var book = book_of(
    [group_start(1, 2100, [1, 2]), passing(0, 0, 5000, 900), passing(0, 0, 10_000, 1800)],
    ten_km,
  )
  expect book.shift(exchange, 5) == 2
  expect book.history() == [
    Line { entry: group_start(1, 2100, [1, 2]), state: :replaced_by(3) },
    Line { entry: passing(0, 0, 5000, 900), state: :stands },
    Line { entry: passing(0, 0, 10_000, 1800), state: :replaced_by(4) },
    Line { entry: group_start(1, 2105, [1, 2]), state: :stands },
    Line { entry: passing(0, 0, 10_000, 1805), state: :stands },
  ]
  expect book.withdraw(2) fails :already_struck_out
  expect book.correct(4, passing(0, 0, 10_000, 1806)) == 5
}

test "a line that was struck out doesn't move, count or stop a shift" {
  var book = book_of(times_at(halfway, [1, 2]), ten_km)
  book.withdraw(0)
  correction = book.correct(1, passing(1, 0, 5000, 910))
  expect book.shift(halfway, -10) == 1
  expect standing(book) == [passing(1, 0, 5000, 900)]
  book.withdraw(correction + 1)
  expect book.shift(halfway, 10) fails :nothing_to_shift
}

test "repeated and clashing times each move and count" {
  var book = book_of([900, 900, 901].map(clock => passing(0, 0, 5000, i32(clock))), ten_km)
  expect book.shift(halfway, 1) == 3
  expect standing(book) == [901, 901, 902].map(clock => passing(0, 0, 5000, i32(clock)))
}

test "group starts move only with their own exchange, even before anyone is in" {
  var book = book_of([group_start(1, 2100, [1]), group_start(1, 2200, [2])], ten_km)
  expect book.shift(each(halfway, finish), 10) fails :nothing_to_shift
  expect book.shift(Checkpoint { leg: 1, meters: 0 }, 10) fails :bad_distance
  expect book.shift(exchange, 10) == 2
  expect standing(book) == [group_start(1, 2110, [1]), group_start(1, 2210, [2])]
}

test "a cutoff behind the leader follows the leader, and a plan stays" {
  var book = book_of(times_at(exchange, [time(30)]), ten_km)
  book.set_plan(none, 1, time(31))
  expect book.shift(exchange, 10) == 1
  expect book.results().pace(1, 0) is :needed(target) and target.cutoff == time(35, 10)
  expect book.results().forecast(1).rows[0].arrival == time(61, 10)
}
