// What a book's entries add up to.

import ./entry { Line }
import ./flags { Flag, clashes_along_course }
import ./marks { standing_marks }
import ./race { Race }

// The results as of one moment. Later entries don't change them, so ask the book again.
pub type Results { flagged: List<Flag> }

pub fn Results.of(race: Race, lines: [Line]) -> Results {
  Results { flagged: clashes_along_course(race, standing_marks(lines)).map(clash => clash.flag()) }
}

// Returns the impossible entries. Free the list with `ekiden_drop_FlagList`.
export fn Results.flags(self) -> List<Flag> { @flagged }
