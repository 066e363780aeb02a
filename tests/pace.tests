import ../src/entry { Entry }
import ../src/flags { Flag }
import ../src/pace { Pace, Target }
import ../src/race { Cutoff }
import ./helpers {
  Setup, arrival, book_of, five_km, group_start, mistyped_leader, passing, results_of, ten_km, time,
}

// Returns the pace for team 0, with a cutoff at the end of `leg`.
fn pace(entries: [Entry], cutoff: Cutoff, leg: Int = 0) -> Pace {
  var book = book_of(entries)
  book.set_cutoff(leg, cutoff)
  book.results().pace(0, leg)
}

test "the pace is from the furthest checkpoint, and is rounded to the faster side" {
  entries = [passing(0, 0, 2000, 400), passing(0, 0, 1000, 190)]
  expect pace(entries, :at(1000))
    == :needed(Target { cutoff: 1000, meters_left: 3000, seconds_left: 599, seconds_per_km: 199 })
  expect pace(entries, :at(1001)) is :needed(Target { seconds_per_km: 200, .. })
}

test "before any checkpoint, the pace is from the runner's own start" {
  expect pace([], :at(1001)) is :needed(Target { meters_left: 5000, seconds_per_km: 200, .. })
  expect pace([arrival(0, 0, 900)], :at(2001), 1) is :needed(Target { seconds_per_km: 220, .. })
  sent_off = [group_start(1, 800, [0]), arrival(0, 0, 900)]
  expect pace(sent_off, :at(2001), 1) is :needed(Target { seconds_per_km: 240, .. })
  expect pace([], :at(2001), 1) == :unknown
}

test "a cutoff behind the leader is known once the leader is in" {
  ours = [passing(0, 0, 4000, 900)]
  expect pace(ours, :behind_leader(300)) == :unknown
  expect pace(ours + [arrival(1, 0, 850), arrival(2, 0, 801)], :behind_leader(300))
    == :needed(Target { cutoff: 1101, meters_left: 1000, seconds_left: 200, seconds_per_km: 200 })
}

test "the runner-up isn't taken for a leader whose time is missing or disputed" {
  entries = [
    passing(0, 0, 4000, 900),
    arrival(1, 0, 850),
    each(arrival(2, 0, 80), passing(2, 1, 1000, 960)),
  ]
  expect pace(entries, :behind_leader(300)) == :unknown
  expect pace(entries, :at(1101)) is :needed(_)
}

test "a disputed runner holds back everyone's pace, even one that's out of reach" {
  halfway = passing(2, 0, 5000, each(time(18), time(30)))
  results = results_of(mistyped_leader() + [halfway], ten_km)
  expect results.pace(2, 0) == :unknown
  expect results.pace(1, 0) == :handed_over
}

test "with a fixed cutoff, or once the slip is corrected, the pace is given as in the forecast" {
  var book = book_of(mistyped_leader() + [passing(2, 0, 5000, time(18))], ten_km)
  if each(true, false) {
    book.set_cutoff(0, :at(time(35)))
  } else {
    _ = book.correct(1, arrival(0, 0, time(30), ten_km))
  }

  results = book.results()
  expect results.pace(2, 0) is :needed(Target { seconds_per_km: 203, .. })

  forecast = results.forecast(0)
  expect forecast.cutoff == :firm(time(35)) and forecast.is_complete
  expect forecast.rows[2].pace == results.pace(2, 0)
}

test "a disputed runner on another leg holds nothing back" {
  finishes = [time(60), time(61)].map(clock => arrival(0, 1, clock, ten_km))
  results = results_of([arrival(0, 0, time(30), ten_km)] + finishes, ten_km)
  expect results.legs(0).map(leg => leg.is_disputed) == [false, true]
  expect results.pace(2, 0) is :needed(_)
  expect results.forecast(0).cutoff == :firm(time(35))
}

// This is one of the limits in README.md.
test "a pace is too slow while the leader's arrival is typed on an earlier leg" {
  setup = Setup { ..ten_km, leg_count: 3 }
  var book = book_of(List.filled_by(3, team => arrival(team, 0, time(30), setup)), setup)
  slip = book.enter(arrival(0, 0, time(60), setup))
  _ = book.enter(arrival(1, 1, time(63), setup))
  _ = book.enter(passing(2, 1, 5000, time(48)))
  expect book.results().flags()
    == [Flag { problem: :two_times, team: 0, leg: 0, line: slip, other_line: 0 }]
  expect book.results().pace(2, 1) is :needed(slow)
    and slow.seconds_per_km == time(3, 59)
    and slow.cutoff == time(68)

  _ = book.correct(slip, arrival(0, 1, time(60), setup))
  expect book.results().flags() == []
  expect book.results().pace(2, 1) is :needed(right)
    and right.seconds_per_km == time(3, 23)
    and right.cutoff == time(65)
}

test "a cutoff that takes more than the fastest pace is out of reach" {
  entries = [passing(0, 0, 4000, 900)]
  expect pace(entries, :at(1021)) is :needed(Target { seconds_per_km: 120, .. })
  expect pace(entries, :at(1020)) is :out_of_reach(Target { seconds_per_km: 119, .. })
  expect pace(entries, :at(800)) == :out_of_reach(Target {
    cutoff: 800,
    meters_left: 1000,
    seconds_left: -101,
    seconds_per_km: 0,
  })
}

test "what's out of reach depends on the race's own fastest pace" {
  fastest_pace = each(i32(60), i32(200))
  var book = book_of([passing(0, 0, 4000, 900)], Setup { ..five_km, fastest_pace })
  book.set_cutoff(0, :at(901 + fastest_pace))
  expect book.results().pace(0, 0) is :needed(target) and target.seconds_per_km == fastest_pace
  book.set_cutoff(0, :at(900 + fastest_pace))
  expect book.results().pace(0, 0) is :out_of_reach(_)
}

test "there's no pace once the next runner has left" {
  expect pace([arrival(0, 0, 999)], :at(1000)) == :handed_over
  expect pace([group_start(1, 1000, [0])], :at(1000)) == :sent_off
  expect pace([group_start(1, 1000, [0]), arrival(0, 0, 1010)], :at(1000)) == :sent_off
}

test "there's no pace from times that are missing or disputed" {
  expect pace([passing(0, 0, 4000, 90)], :at(1000)) == :unknown
  expect pace([passing(0, 1, 1000, 1100)], :at(1000)) == :unknown
  expect pace([arrival(0, 0, 1001)], :at(1000)) == :unknown
  expect pace([group_start(1, 1000, [1])], :at(1000)) == :unknown
  expect pace([group_start(1, 1000, [0]), arrival(0, 0, 900)], :at(1000)) == :unknown
}

test "a leg without a cutoff needs no pace" {
  expect results_of([]).pace(0, each(0, 2)) == :no_cutoff
  expect results_of([]).pace(3, 0) fails :no_such_team
  expect results_of([]).pace(0, 3) fails :no_such_leg
}
