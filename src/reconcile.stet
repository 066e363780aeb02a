// Decides which marks can be relied on.

import ./clash { Clash, is_flagged }
import ./course { clash_with_previous, clashes_further_back }
import ./exchange { set_aside_late_handovers }
import ./group_starts { clash_with_arrival, early_starts }
import ./marks { Mark, Runner, is_in_order }
import ./possible {
  has_every_start_after_arrival, has_no_late_handover, is_impossible, is_late_handover, is_possible,
}
import ./race { Race }
import ./timings { Timings, is_start_in }

pub data Reconciled { timings: Timings, clashes: List<Clash> }

// `marks` is in `standing_marks` order.
pub fn reconcile(race: Race, marks: [Mark]) -> Reconciled {
  proved require is_in_order(marks) and every mark in marks { mark.fits(race) }
  claim result.timings.race == race and result.timings.holds(marks)
  claim result.timings.uses_all() and is_possible(result.timings, marks)
  claim has_no_late_handover(result.timings)
  claim has_every_start_after_arrival(result.clashes, race, marks)
  claim every clash in result.clashes { clash.is_among(marks) }

  // Nothing is flagged without cause.
  claim every clash in result.clashes {
    is_impossible(clash, race, marks) or is_late_handover(clash, result.timings)
  }

  // A runner's times are set aside just when a clash is about them.
  claim every runner: Runner {
    result.timings.disputed.has(runner) == result.timings.any_clash_concerns(runner, result.clashes)
  }

  claim every start: Mark {
    result.timings.is_flagged_start(start) == is_start_in(start, result.clashes)
  }

  var timings = Timings.of(race, marks)
  plain = early_starts(race, marks) + direct_clashes(race, marks)
  timings.set_aside(plain)

  // Two times at one spot are neighbors, or have only others like them in between.
  prove every later in 0..marks.size {
    every earlier in 0..later {
      if marks[earlier].team == marks[later].team and marks[earlier].at == marks[later].at {
        timings.disputed.has(marks[later].runner())
      }
    }
  }

  distant = clashes_further_back(race, marks, timings.disputed)
  timings.set_aside(distant)

  // This comes last so that a leader's impossible time doesn't make everyone else late.
  late = set_aside_late_handovers(edit timings)

  Reconciled { timings, clashes: plain + distant + late }
}

// Runs the two checks that compare one mark with another, whatever is disputed. They share a loop
// so that their flags come out in the marks' order.
fn direct_clashes(race: Race, marks: [Mark]) -> List<Clash> {
  proved require is_in_order(marks) and every mark in marks { mark.fits(race) }
  claim every clash in result { clash.is_among(marks) and is_impossible(clash, race, marks) }
  claim every at in 1..marks.size {
    if marks[at - 1].team == marks[at].team and marks[at - 1].at == marks[at].at {
      is_flagged(marks[at], result)
    }
  }

  claim has_every_start_after_arrival(result, race, marks)

  var clashes = List<Clash>()
  for index, mark in marks {
    if clash_with_previous(race, marks, index) is some(clash) { clashes.push(clash) }
    if clash_with_arrival(race, marks, mark) is some(clash) { clashes.push(clash) }
  }

  clashes
}
