// Finds the group starts that are impossibly early, or are after their team's arrival.

import ./clash { Clash, is_flagged }
import ./marks { Mark, is_in_order }
import ./possible { is_impossible, is_start_after_arrival, is_too_soon }
import ./race { Race, start_of }

// Nobody is trailing yet if not even the fastest possible team could be in.
pub fn is_early_start(race: Race, mark: Mark) -> Bool {
  proved require race.covers(mark.at)
  claim result == (mark.at.meters == 0 and is_too_soon(race, mark))

  mark.is_group_start() and mark.clock < race.least_seconds(start_of(0), mark.at)
}

// Finds the group starts that can't be right, whatever else is in the book.
pub fn early_starts(race: Race, marks: [Mark]) -> List<Clash> {
  proved require every mark in marks { mark.fits(race) }
  claim every clash in result { clash.is_among(marks) and is_impossible(clash, race, marks) }
  claim every mark in marks {
    if mark.at.meters == 0 and is_too_soon(race, mark) { is_flagged(mark, result) }
  }

  var clashes = List<Clash>()
  for mark in marks {
    if is_early_start(race, mark) {
      clashes.push(Clash { problem: :sent_off_too_soon, mark, other: none })
    }
  }

  clashes
}

// Compares a group start with all of its team's arrivals at that exchange, so that a second arrival
// can't hide the first. Any other mark has no such clash. `marks` is in `standing_marks` order.
pub fn clash_with_arrival(race: Race, marks: [Mark], mark: Mark) -> Clash? {
  proved require is_in_order(marks) and mark.fits(race)

  if not mark.is_group_start() { return none }
  Clash { problem: :already_arrived, mark, other: try latest_arrival_before(race, marks, mark) }
}

// Of the times that say the teammate was already in when this runner was sent off, returns the
// latest.
fn latest_arrival_before(race: Race, marks: [Mark], start: Mark) -> Mark? {
  proved require is_in_order(marks) and start.fits(race) and start.is_group_start()
  claim if result is some(arrival) {
    marks.has(arrival) and is_start_after_arrival(race, arrival, start)
  }

  claim every arrival in marks {
    if is_start_after_arrival(race, arrival, start) {
      result is some(latest) and arrival.clock <= latest.clock
    }
  }

  // The marks are sorted by team, spot and time, so a binary search can cut them off where an
  // arrival in the start's own second would go. An earlier arrival is then the last that's left.
  exchange = race.end_of(start.at.leg - 1)
  limit = (start.team, exchange.leg, exchange.meters, start.clock)
  latest = try marks[..marks.partition_point(mark => mark.sort_key() < limit)].last()
  if latest.team == start.team and latest.at == exchange { latest } else { none }
}
