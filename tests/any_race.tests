// Races of all shapes, kept by careless timekeepers, against the model.

import random
import ../ekiden { Book }
import ../src/entry { Entry, Line }
import ../src/race { Checkpoint, Cutoff, Leg, Race, Seconds }
import ./helpers { group_start, passing }
import ./model { Model, PlanChange, retyped }
import ./plain_ranking { plain_ranking }

// A leg takes the least possible time plus a few of these, so that ties and near misses are common.
const step = 50

fn pick(edit rng: random.Rng, numbers: [Int]) -> Int { numbers[rng.below(numbers.size)] }

// Where times are taken on a leg. At most paces, the first is a fraction of a second past a whole
// one.
fn spots(leg: Leg) -> List<Int> { [1004, leg.meters - 500, leg.meters] }

fn least_clock(race: Race, leg: Int, meters: Int) -> Int {
  (race.legs[..leg].sum(each => Int(each.meters)) + meters) * race.fastest_pace / 1000
}

fn random_entry(edit rng: random.Rng, race: Race) -> Entry {
  leg = rng.below(race.legs.size)
  team = rng.below(race.team_count)
  slack = step * (leg + rng.below(4)) + pick(edit rng, [0, 0, 0, 0, 0, 0, 0, 0, -1, 1, -400, 2000])
  if leg > 0 and rng.below(4) == 0 {
    teams = List.filled_by(1 + rng.below(2), _ => rng.below(race.team_count))
    return group_start(leg, i32(max(least_clock(race, leg, 0) + slack - step, 0)), teams)
  }

  meters = spots(race.legs[leg])[min(rng.below(5), 2)]
  passing(team, leg, i32(meters), i32(max(least_clock(race, leg, meters) + slack, 0)))
}

// One team's whole race, with nothing missing, so that the later standings are often known too.
fn enter_whole_race(edit rng: random.Rng, edit book: Book, team: Int) {
  var clock = 0
  for leg in 0..book.race.legs.size {
    if leg > 0 and rng.below(4) == 0 {
      clock -= step * rng.below(2)
      _ = book.enter(group_start(leg, i32(clock), [team]))
    }

    meters = book.race.legs[leg].meters
    clock += (meters * book.race.fastest_pace).ceil_div(1000) + step * rng.below(3)
    _ = book.enter(passing(team, leg, meters, i32(clock)))
  }
}

fn random_book(edit rng: random.Rng) -> Book {
  legs =
    List.filled_by(1 + rng.below(4), _ => Leg { meters: i32(pick(edit rng, [2000, 3333, 5000])) })
  var book = Book.new(i32(1 + rng.below(4)), legs, i32(pick(edit rng, [60, 120, 199])))
  for leg in 0..legs.size - 1 {
    gap = step * rng.below(4)
    cutoffs: List<Cutoff> = [
      :no_cutoff,
      :behind_leader(i32(gap)),
      :at(i32(least_clock(book.race, leg + 1, 0) + step * leg + gap)),
    ]
    book.set_cutoff(leg, cutoffs[rng.below(3)])
  }

  is_well_kept = rng.below(2) == 0
  if is_well_kept {
    for team in 0..book.race.team_count { enter_whole_race(edit rng, edit book, team) }
  }

  for _ in 0..rng.below(if is_well_kept { 4 } else { 2 + 3 * legs.size * book.race.team_count }) {
    line = book.enter(random_entry(edit rng, book.race))
    match rng.below(10) {
      0 => book.withdraw(line)
      1 => _ = book.correct(line, random_entry(edit rng, book.race))
      else => {}
    }
  }

  book
}

// Each seed gives several books, since one seldom has the rarer mistakes.
fn random_books(seed: u64) -> List<Book> {
  var rng = random.new(seed)
  List.filled_by(20, _ => random_book(edit rng))
}

// Withdraws every line after some moment, so that the race is often still on.
fn stop_the_clock(edit rng: random.Rng, edit book: Book) {
  now = rng.below(2 * least_clock(book.race, book.race.legs.size, 0))
  for number, line in book.history() {
    clock = match line.entry {
      :passing(time) => time.clock
      :group_start(start) => start.clock
    }

    if line.state is :stands and clock > now { book.withdraw(number) }
  }
}

fn random_plan(edit rng: random.Rng, race: Race) -> PlanChange {
  leg = rng.below(race.legs.size)
  least = (race.legs[leg].meters * race.fastest_pace).ceil_div(1000)
  PlanChange {
    team: if rng.below(2) == 0 { none } else { rng.below(race.team_count) },
    leg,
    seconds: if rng.below(8) == 0 { none } else { i32(least + step * rng.below(5)) },
  }
}

// Books from partway through a race, each with the plans that were set in it.
fn planned_books(seed: u64) -> List<(Book, List<PlanChange>)> {
  var rng = random.new(seed)
  List.filled_by(20, _ => {
    var book = random_book(edit rng)
    stop_the_clock(edit rng, edit book)
    changes =
      List.filled_by(rng.below(5 * book.race.legs.size), _ => random_plan(edit rng, book.race))
    for change in changes { book.set_plan(change.team, change.leg, change.seconds) }
    (book, changes)
  })
}

// Most of these are at a spot where times are taken, and some would take a time off the clock.
fn random_shift(edit rng: random.Rng, race: Race) -> (Checkpoint, Seconds) {
  leg = rng.below(race.legs.size)
  length = race.legs[leg].meters
  meters = pick(edit rng, spots(race.legs[leg]) + [length, length, length, 0, length + 1])
  seconds = pick(edit rng, [0, 1, -1, step, -step, 400, -400, i32.max_value() - 600])
  (Checkpoint { leg, meters: i32(meters) }, i32(seconds))
}

fn model_of(book: Book) -> Model {
  Model.new(book.race.team_count, book.race.legs, book.race.fastest_pace, book.history())
}

test "the flags, legs and paces are the model's" (seed: u64) {
  for book in random_books(seed) {
    model = model_of(book)
    results = book.results()
    expect results.flags() == model.flags()
    for team in model.teams() {
      for leg, row in results.legs(team) {
        expect row.start.map(clock => Int(clock)) == model.start(team, leg)
        expect row.finish.map(clock => Int(clock)) == model.finish(team, leg)
        expect row.total == model.total(team, leg, book.race.legs[leg].meters)
        expect row.was_sent_off == model.was_sent_off(team, leg)
        expect row.is_disputed == model.is_disputed(team, leg)
        expect results.pace(team, leg) == model.pace(team, leg)
      }
    }
  }
}

test "the road order and the standings are the model's, at every checkpoint" (seed: u64) {
  for book in random_books(seed) {
    model = model_of(book)
    results = book.results()
    legs = book.race.legs
    for leg in 0..legs.size {
      starts = model.teams().map(team => if leg == 0 { none } else { model.start(team, leg) })
      before = model.teams()
        .map(team => if leg == 0 { none } else { model.total(team, leg - 1, legs[leg - 1].meters) })
      for meters in spots(legs[leg]) {
        at = Checkpoint { leg, meters: i32(meters) }
        clocks = model.teams().map(team => model.clock(team, leg, meters))
        totals = model.teams().map(team => model.total(team, leg, meters))
        expect results.road_order(at) == plain_ranking(clocks, starts)
        expect results.standings(at) == plain_ranking(totals, before)
      }
    }
  }
}

test "the forecasts are the model's, and plans change no result" (seed: u64) {
  for (book, changes) in planned_books(seed) {
    model = model_of(book)
    results = book.results()
    expect results.flags() == model.flags()
    for leg in 0..book.race.legs.size {
      expect results.forecast(leg) == model.forecast(changes, leg)
      for team in model.teams() {
        expect results.legs(team)[leg].total == model.total(team, leg, book.race.legs[leg].meters)
        expect results.pace(team, leg) == model.pace(team, leg)
      }
    }
  }
}

test "no forecast moves with a disputed time" (seed: u64) {
  for (book, _) in planned_books(seed) {
    before = book.results()
    for number, line in book.history() {
      Line { entry: :passing(time), state: :stands } = line else continue
      if not before.legs(time.team)[time.at.leg].is_disputed { continue }

      var changed = copy book
      _ = changed.correct(number, passing(time.team, time.at.leg, time.at.meters, time.clock + 7))
      after = changed.results()
      if after.timings.disputed != before.timings.disputed { continue }
      for leg in 0..book.race.legs.size { expect after.forecast(leg) == before.forecast(leg) }
    }
  }
}

test "after each shift, the results are the model's for the times retyped" (seed: u64) {
  var rng = random.new(seed)
  for (planned, changes) in planned_books(seed) {
    var book = copy planned, lines = planned.history()
    race = planned.race
    for _ in 0..3 {
      (at, seconds) = random_shift(edit rng, race)
      before = copy book
      (right, moved) = retyped(race.legs, lines, at.leg, at.meters, seconds) else {
        expect book.shift(at, seconds) fails _
        expect book == before
        continue
      }

      expect book.shift(at, seconds) == moved
      lines = right
      model = Model.new(race.team_count, race.legs, race.fastest_pace, lines)
      results = book.results()
      expect results.flags().map(flag => (flag.problem, flag.team, flag.leg))
        == model.flags().map(flag => (flag.problem, flag.team, flag.leg))
      for leg in 0..race.legs.size {
        expect results.forecast(leg) == model.forecast(changes, leg)
        for team in model.teams() {
          expect results.legs(team)[leg].total == model.total(team, leg, race.legs[leg].meters)
          expect results.pace(team, leg) == model.pace(team, leg)
        }

        for meters in spots(race.legs[leg]) {
          for row in results.road_order(Checkpoint { leg, meters: i32(meters) }).rows {
            expect row.seconds == model.clock(row.team, leg, meters)
          }
        }
      }
    }
  }
}

test "shifting straight back restores every result and forecast" (seed: u64) {
  var rng = random.new(seed)
  for (planned, _) in planned_books(seed) {
    var book = copy planned
    (at, seconds) = random_shift(edit rng, book.race)
    moved = book.shift(at, seconds) catch _ { continue }
    expect book.shift(at, -seconds) == moved

    (before, after) = (planned.results(), book.results())
    for leg in 0..book.race.legs.size {
      expect after.forecast(leg) == before.forecast(leg)
      for team in 0..book.race.team_count {
        expect after.legs(team) == before.legs(team)
        expect after.pace(team, leg) == before.pace(team, leg)
      }

      for meters in spots(book.race.legs[leg]) {
        spot = Checkpoint { leg, meters: i32(meters) }
        expect after.road_order(spot) == before.road_order(spot)
        expect after.standings(spot) == before.standings(spot)
      }
    }
  }
}

// This doesn't use the model, which could share a mistake in the rules.
test "no two times that are shown need a runner who's too fast" (seed: u64) {
  for book in random_books(seed) {
    results = book.results()
    for team in 0..book.race.team_count {
      var shown: List<(Int, Int)> = [(0, 0)], leg_start = 0
      for leg, row in results.legs(team) {
        if row.was_sent_off {
          shown = [(0, 0)]
          if row.start is some(start) {
            expect start >= least_clock(book.race, leg, 0)
            shown.push((leg_start, Int(start)))
          }
        }

        for meters in spots(book.race.legs[leg]) {
          rows = results.road_order(Checkpoint { leg, meters: i32(meters) }).rows
          clock = rows.first_where(each => each.team == team)?.seconds else continue
          for (from, since) in shown {
            expect clock - since >= (leg_start + meters - from) * book.race.fastest_pace / 1000
          }

          shown.push((leg_start + meters, clock))
        }

        leg_start += book.race.legs[leg].meters
      }
    }
  }
}
