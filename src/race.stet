// What's settled before the start: the teams, the legs, and how fast anyone could run.

import ./refusal { Refusal }

// A time on the race clock, which starts at 0 with the first leg, or a span of it.
pub type Seconds = i32
pub type Meters = i32
pub type SecondsPerKm = i32

// When the next runner is sent off if the sash hasn't come: at a time on the race clock, or that
// many seconds after the first team reaches the exchange.
pub type Cutoff = no_cutoff | at(Seconds) | behind_leader(Seconds)

// `cutoff` is for the exchange at the end of the leg, so the last leg has none.
pub data Leg { meters: Meters, cutoff: Cutoff = :no_cutoff }

// Any spot where a time is taken. Legs count from 0, and `meters` is from the start of the leg. So
// an exchange, or the finish, is at the full length of the leg that ends there.
pub data Checkpoint { leg: Int, meters: Meters }

// With this many legs, the longest possible leg times still add up without overflow.
pub const max_legs = 1 << 30

pub type Race {
  pub readonly team_count: i32,
  pub readonly legs: List<Leg>,
  pub readonly fastest_pace: SecondsPerKm,
}
  claim @team_count >= 1 and 1 <= @legs.size <= max_legs and @fastest_pace >= 1
  claim every leg in @legs { leg.meters >= 1 }
  claim every leg in @legs {
    if leg.cutoff is :behind_leader(gap) { gap >= 0 }
  }

pub fn Race.new(team_count: i32, legs: [Leg], fastest_pace: SecondsPerKm) -> Race fails Refusal {
  if team_count < 1 { fail :no_teams }
  if legs.is_empty() { fail :no_legs }
  if legs.size > max_legs { fail :too_many_legs }
  if legs.any(leg => leg.meters < 1) { fail :bad_distance }
  if fastest_pace < 1 { fail :bad_pace }
  for index, leg in legs { leg.cutoff.check(index == legs.size - 1) }
  Race { team_count, legs, fastest_pace }
}

pub fn Race.set_cutoff(edit self, leg: Int, cutoff: Cutoff) fails Refusal {
  @check_leg(leg)
  cutoff.check(leg == @legs.size - 1)
  @legs[leg].cutoff = cutoff
}

fn Cutoff.check(self, is_last_leg: Bool) fails Refusal {
  match self {
    :no_cutoff => {}
    :at(seconds) | :behind_leader(seconds) => {
      if is_last_leg { fail :no_exchange_there }
      if seconds < 0 { fail :negative_time }
    }
  }
}

// A cutoff needs an exchange, and can't be negative.
pub spec fn Cutoff.fits(self, leg: Int, leg_count: Int) -> Bool {
  match self {
    :no_cutoff => true
    :at(seconds) | :behind_leader(seconds) => seconds >= 0 and leg < leg_count - 1
  }
}

pub spec fn is_course(legs: [Leg]) -> Bool {
  1 <= legs.size <= max_legs
    and every index, leg in legs { leg.meters >= 1 and leg.cutoff.fits(index, legs.size) }
}

pub fn Race.teams(self) -> List<Int> { List.filled_by(@team_count, team => team) }

pub fn Race.check_team(self, team: Int) fails Refusal {
  if not 0 <= team < @team_count { fail :no_such_team }
}

pub fn Race.check_leg(self, leg: Int) fails Refusal {
  if not 0 <= leg < @legs.size { fail :no_such_leg }
}

pub fn Race.check_checkpoint(self, at: Checkpoint) fails Refusal {
  @check_leg(at.leg)
  if not 1 <= at.meters <= @legs[at.leg].meters { fail :bad_distance }
}

pub spec fn Race.has(self, at: Checkpoint) -> Bool {
  0 <= at.leg < @legs.size and 1 <= at.meters <= @legs[at.leg].meters
}

// Like `has`, but the start of a leg counts too.
pub spec fn Race.covers(self, at: Checkpoint) -> Bool {
  0 <= at.leg < @legs.size and 0 <= at.meters <= @legs[at.leg].meters
}

pub fn start_of(leg: Int) -> Checkpoint { Checkpoint { leg, meters: 0 } }

// Returns the exchange at the end of a leg, or the finish.
pub fn Race.end_of(self, leg: Int) -> Checkpoint {
  require 0 <= leg < @legs.size

  Checkpoint { leg, meters: @legs[leg].meters }
}

// When the fastest possible team would reach a spot, in milliseconds from the gun.
pub spec fn Race.best_millis(self, at: Checkpoint) -> Int {
  opaque
  if not 0 <= at.leg < @legs.size { return 0 }
  (@legs[..at.leg].sum(leg => leg.meters) + at.meters) * @fastest_pace
}

// The end of one leg is the start of the next.
pub proof fn Race.best_millis_at_exchange(self, leg: Int) {
  require 0 <= leg < @legs.size - 1
  claim @best_millis(@end_of(leg)) == @best_millis(start_of(leg + 1))
}

pub proof fn Race.best_millis_into_leg(self, at: Checkpoint) {
  require 0 <= at.leg < @legs.size
  claim @best_millis(at) - @best_millis(start_of(at.leg)) == at.meters * @fastest_pace
}

// The least that the clock can advance while a team goes between two spots. It's rounded down,
// since the clock drops fractions of a second.
pub fn Race.least_seconds(self, from: Checkpoint, to: Checkpoint) -> i128 {
  require 0 <= from.leg <= to.leg < @legs.size

  @least_millis(from, to) / 1000
}

// How long the fastest possible runner takes between two spots, in milliseconds.
pub fn Race.least_millis(self, from: Checkpoint, to: Checkpoint) -> i128 {
  require 0 <= from.leg <= to.leg < @legs.size
  claim result == @best_millis(to) - @best_millis(from)

  meters = @legs[from.leg..to.leg].sum(leg => i128(leg.meters)) + to.meters - from.meters
  meters * @fastest_pace
}
