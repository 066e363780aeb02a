// The times that runners should take for their legs. Only the forecast reads them.

import ./race { Race, Seconds }
import ./refusal { Refusal }

// A plan is kept under its team and leg. With no team, it's the leg's default.
pub type Plans { seconds: Map<(Int?, Int), Seconds> }

pub fn Plans.new() -> Plans { Plans { seconds: Map() } }

// Returns the plan that was set for just this team, or with no team, the leg's default.
pub fn Plans.get(self, team: Int?, leg: Int) -> Seconds? { @seconds.get((team, leg)) }

// Returns the plan that a team's runner goes by.
pub fn Plans.for_runner(self, team: Int, leg: Int) -> Seconds? {
  @get(team, leg) else @get(none, leg)
}

pub spec fn Plans.fit(self, race: Race) -> Bool {
  every (_, leg), seconds in @seconds { is_possible_plan(seconds, race, leg) }
}

pub fn Plans.set(edit self, race: Race, team: Int?, leg: Int, plan: Seconds?) fails Refusal {
  if team is some(number) { race.check_team(number) }
  race.check_leg(leg)
  if plan is some(seconds) {
    if Int(seconds) * 1000 < Int(race.legs[leg].meters) * race.fastest_pace { fail :plan_too_fast }
    @seconds[(team, leg)] = seconds
  } else {
    _ = @seconds.swap_remove((team, leg))
  }
}

// A plan isn't read from a clock, so it gets no allowance for a dropped fraction of a second.
pub spec fn is_possible_plan(seconds: Int, race: Race, leg: Int) -> Bool {
  0 <= leg < race.legs.size and seconds * 1000 >= race.legs[leg].meters * race.fastest_pace
}
