// Builds the books and the entries that the tests use.

import ../ekiden { Book }
import ../src/entry { Entry, GroupStart, Passing }
import ../src/race { Checkpoint, Cutoff, Leg, Meters, Seconds, SecondsPerKm }
import ../src/results { Results }

// A race whose legs are all as long, and whose exchanges all have the same cutoff.
pub data Setup {
  team_count: i32 = 3,
  leg_count: Size,
  leg_meters: Meters,
  cutoff: Cutoff = :no_cutoff,
  fastest_pace: SecondsPerKm = 120,
}

// The helpers use this race unless they're given another. A leg takes at least 600 seconds.
pub const five_km = Setup { leg_count: 3, leg_meters: 5000 }

// Tests of this race write their times in minutes. A leg takes at least 20.
pub const ten_km = Setup { leg_count: 2, leg_meters: 10_000, cutoff: :behind_leader(time(5)) }

pub fn time(minutes: i32, seconds: i32 = 0) -> Seconds { minutes * 60 + seconds }

pub fn end_of(leg: Int, setup: Setup = five_km) -> Checkpoint {
  Checkpoint { leg, meters: setup.leg_meters }
}

pub fn passing(team: Int, leg: Int, meters: Meters, clock: Seconds) -> Entry {
  :passing(Passing { team, at: Checkpoint { leg, meters }, clock })
}

pub fn arrival(team: Int, leg: Int, clock: Seconds, setup: Setup = five_km) -> Entry {
  passing(team, leg, setup.leg_meters, clock)
}

pub fn group_start(leg: Int, clock: Seconds, teams: [Int]) -> Entry {
  :group_start(GroupStart { leg, clock, teams })
}

// In the `ten_km` race, team 0 leads at 30:00, but line 1 has that at 1,000 m. Team 1 is in at
// 33:00, and team 2 is still out.
pub fn mistyped_leader() -> List<Entry> {
  [passing(0, 0, 5000, time(15)), passing(0, 0, 1000, time(30)), arrival(1, 0, time(33), ten_km)]
}

pub fn book_of(entries: [Entry], setup: Setup = five_km) -> Book {
  legs = List.filled_by(setup.leg_count, leg => Leg {
    meters: setup.leg_meters,
    cutoff: if leg < setup.leg_count - 1 { setup.cutoff } else { :no_cutoff },
  })

  var book = Book.new(setup.team_count, legs, setup.fastest_pace)
  for entry in entries { _ = book.enter(entry) }
  book
}

pub fn results_of(entries: [Entry], setup: Setup = five_km) -> Results {
  book_of(entries, setup).results()
}
