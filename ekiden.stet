// A correctable time book for an ekiden, for a C program that keeps the stopwatch and the display.

import ./src/entry { Entry }
import ./src/race { Leg, Race, SecondsPerKm }
import ./src/refusal { Refusal }

// A `fastest_pace` that suits any road race: 2:00 per km is inside the world record for 1,000 m.
export const usual_fastest_pace: SecondsPerKm = 120

// The record of one race.
pub type Book { race: Race, lines: List<Entry> = [] }

// Opens an empty book. Times that mean running faster than `fastest_pace` are impossible.
export fn Book.new(team_count: i32, legs: [Leg], fastest_pace: SecondsPerKm) -> Book fails Refusal {
  Book { race: Race.new(team_count, legs, fastest_pace) }
}

// Writes an entry on a new line, and returns the line's number, from 0. Entries may come in any
// order.
export fn Book.enter(edit self, entry: Entry) -> Int fails Refusal {
  entry.check(@race)
  @lines.push(entry)
  @lines.size - 1
}

// Returns every line that was ever written, in order.
export fn Book.history(self) -> List<Entry> { @lines }
