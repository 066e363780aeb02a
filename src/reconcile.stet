// Decides which marks can be relied on.

import ./exchange { late_handovers }
import ./flags { Clash, clashes_along_course, clashes_further_back }
import ./marks { Mark, is_in_order }
import ./race { Race }
import ./timings { Timings }

pub data Reconciled { timings: Timings, clashes: List<Clash> }

// `marks` is in `standing_marks` order.
pub fn reconcile(race: Race, marks: [Mark]) -> Reconciled {
  proved require is_in_order(marks) and every mark in marks { race.covers(mark.at) }
  claim result.timings.race == race and result.timings.holds(marks)
  claim every clash in result.clashes { clash.is_among(marks) }

  var timings = Timings.of(race, marks)
  neighbors = clashes_along_course(race, marks)
  timings.set_aside(neighbors)

  distant = clashes_further_back(race, marks, timings.disputed)
  timings.set_aside(distant)

  // This comes last so that a leader's impossible time doesn't make everyone else late.
  late = late_handovers(timings)
  timings.set_aside(late)
  Reconciled { timings, clashes: neighbors + distant + late }
}
