// When a runner can be expected at the end of their leg.

import ./race { Seconds }
import ./timings { Timings }

// Works out the arrival of a runner who's taken to be still on the road, or yet to set off.
// `expected_start` only counts if they have no known point.
pub fn projected_arrival(
  timings: Timings,
  team: Int,
  leg: Int,
  plan: Seconds?,
  expected_start: Seconds?,
) -> Seconds? {
  require 0 <= leg < timings.race.legs.size

  if timings.is_disputed(team, leg) or timings.has_entries_after(team, leg) { return none }

  length = timings.race.legs[leg].meters
  (meters, clock) =
    timings.last_seen(team, leg) else return Seconds.of(Int(try expected_start) + (try plan))

  (first_meters, first_clock) = try timings.first_seen(team, leg)
  left = Int(length) - meters
  seconds = if first_meters < meters {
    at_own_pace = time_for(left, Int(clock) - first_clock, Int(meters) - first_meters)
    max(at_own_pace, time_for(left, timings.race.fastest_pace, 1000))
  } else {
    time_for(left, try plan, length)
  }

  Seconds.of(clock + seconds)
}

// Returns how long `distance` takes for a runner who covers `meters` in `seconds`, rounded up.
fn time_for(distance: Int, seconds: Int, meters: Int) -> Int {
  (distance * seconds).ceil_div(meters)
}
