import ../ekiden { Book }
import ../src/entry { Entry, GroupStart, Passing }
import ../src/race { Checkpoint, Leg, Meters, Seconds, SecondsPerKm }
import ../src/results { Results }

// Three legs of 5 km, each of which takes at least 600 seconds at the usual fastest pace.
pub fn new_book(team_count: i32 = 3, fastest_pace: SecondsPerKm = 120) -> Book {
  Book.new(team_count, List.filled(3, Leg { meters: 5000 }), fastest_pace)
}

pub fn time(minutes: i32, seconds: i32 = 0) -> Seconds { minutes * 60 + seconds }

pub fn end_of(leg: Int) -> Checkpoint { Checkpoint { leg, meters: 5000 } }

pub fn passing(team: Int, leg: Int, meters: Meters, clock: Seconds) -> Entry {
  :passing(Passing { team, at: Checkpoint { leg, meters }, clock })
}

pub fn arrival(team: Int, leg: Int, clock: Seconds) -> Entry { passing(team, leg, 5000, clock) }

pub fn group_start(leg: Int, clock: Seconds, teams: [Int]) -> Entry {
  :group_start(GroupStart { leg, clock, teams })
}

pub fn book_of(entries: [Entry], team_count: i32 = 3, fastest_pace: SecondsPerKm = 120) -> Book {
  var book = new_book(team_count, fastest_pace)
  for entry in entries { _ = book.enter(entry) }
  book
}

pub fn results_of(entries: [Entry], team_count: i32 = 3) -> Results {
  book_of(entries, team_count).results()
}
