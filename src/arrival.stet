// When a runner can be expected at the end of their leg.

import ./plans { is_possible_plan }
import ./race { Seconds }
import ./timings { Timings }

// Works out the arrival of a runner who's taken to be still on the road, or yet to set off.
// `expected_start` only counts if they have no known point.
pub fn projected_arrival(
  timings: Timings,
  team: Int,
  leg: Int,
  plan: Seconds?,
  expected_start: Seconds?,
) -> Seconds? {
  require 0 <= leg < timings.race.legs.size
  proved require timings.finish(team, leg) is none
  proved require if plan is some(seconds) { is_possible_plan(seconds, timings.race, leg) }
  claim if result is some(arrival) { can_arrive(arrival, timings, team, leg, expected_start) }

  if timings.is_disputed(team, leg) or timings.has_entries_after(team, leg) { return none }

  length = timings.race.legs[leg].meters
  (meters, clock) =
    timings.last_seen(team, leg) else return Seconds.of(Int(try expected_start) + (try plan))

  (first_meters, first_clock) = try timings.first_seen(team, leg)
  left = Int(length) - meters
  seconds = if first_meters < meters {
    at_own_pace = time_for(left, Int(clock) - first_clock, Int(meters) - first_meters)
    max(at_own_pace, time_for(left, timings.race.fastest_pace, 1000))
  } else {
    proof even_pace_is_possible(left, plan else 0, length, timings.race.fastest_pace)
    time_for(left, try plan, length)
  }

  Seconds.of(clock + seconds)
}

// Returns how long `distance` takes for a runner who covers `meters` in `seconds`, rounded up.
fn time_for(distance: Int, seconds: Int, meters: Int) -> Int {
  proved require 0 <= distance < 1 << 31 and -(1 << 32) < seconds < 1 << 32 and meters > 0
  claim result * meters >= distance * seconds

  (distance * seconds).ceil_div(meters)
}

// Part of a leg at a possible plan's even pace is possible too.
proof fn even_pace_is_possible(left: Int, plan: Int, length: Int, fastest: Int) {
  require left >= 0 and length > 0
  claim every seconds: Int {
    if plan * 1000 >= length * fastest and seconds * length >= left * plan {
      seconds * 1000 >= left * fastest
    }
  }
}

// The runner isn't disputed or known to be in, and needn't beat the fastest pace from their
// furthest known point, or with none, from their expected start.
pub spec fn can_arrive(
  arrival: Int,
  timings: Timings,
  team: Int,
  leg: Int,
  expected_start: Seconds?,
) -> Bool {
  race = timings.race
  if not 0 <= leg < race.legs.size or timings.is_disputed(team, leg) { return false }
  if timings.has_entries_after(team, leg) { return false }
  if timings.last_seen(team, leg) is some((meters, clock)) {
    (arrival - clock) * 1000 >= (race.legs[leg].meters - meters) * race.fastest_pace
  } else {
    expected_start is some(start) and is_possible_plan(arrival - start, race, leg)
  }
}
