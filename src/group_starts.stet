// Finds the group starts that are impossibly early, or are after their team's arrival.

import ./clash { Clash, is_flagged }
import ./marks { Mark, is_in_order }
import ./possible { is_impossible, is_start_after_arrival, is_too_soon }
import ./race { Race, start_of }

// Nobody is trailing yet if not even the fastest possible team could be in.
pub fn is_early_start(race: Race, mark: Mark) -> Bool {
  proved require race.covers(mark.at)
  claim result == (mark.at.meters == 0 and is_too_soon(race, mark))

  mark.is_group_start() and mark.clock < race.least_seconds(start_of(0), mark.at)
}

// Finds the group starts that can't be right, whatever else is in the book.
pub fn early_starts(race: Race, marks: [Mark]) -> List<Clash> {
  proved require every mark in marks { mark.fits(race) }
  claim every clash in result { clash.is_among(marks) and is_impossible(clash, race, marks) }
  claim every mark in marks {
    if mark.at.meters == 0 and is_too_soon(race, mark) { is_flagged(mark, result) }
  }

  var clashes = List<Clash>()
  for mark in marks {
    if is_early_start(race, mark) {
      clashes.push(Clash { problem: :sent_off_too_soon, mark, other: none })
    }
  }

  clashes
}

// Of the times that say the teammate was already in when this runner was sent off, returns the
// latest.
pub fn latest_arrival_before(race: Race, marks: [Mark], start: Mark) -> Mark? {
  proved require is_in_order(marks) and start.fits(race) and start.is_group_start()
  claim if result is some(arrival) {
    marks.has(arrival) and is_start_after_arrival(race, arrival, start)
  }

  claim every arrival in marks {
    if is_start_after_arrival(race, arrival, start) {
      result is some(latest) and arrival.clock <= latest.clock
    }
  }

  exchange = race.end_of(start.at.leg - 1)
  limit = Mark { ..start, at: exchange }.sort_key()
  found = try marks.get(marks.partition_point(mark => mark.sort_key() < limit) - 1)
  if found.team == start.team and found.at == exchange { found } else { none }
}
