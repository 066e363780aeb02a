// What a timekeeper writes in the book.

import ./race { Checkpoint, Race, Seconds }
import ./refusal { Refusal }

// A team's runner reached a checkpoint. Teams count from 0.
pub data Passing { team: Int, at: Checkpoint, clock: Seconds }

// These teams' runners set off on `leg` together, without waiting for their teammates.
pub data GroupStart { leg: Int, clock: Seconds, teams: List<Int> }

pub type Entry = passing(Passing) | group_start(GroupStart)

// Only a line that stands counts. `replaced_by` holds the number of the line that corrected it.
pub type LineState = stands | withdrawn | replaced_by(Int)

pub data Line { entry: Entry, state: LineState }

// Refuses an entry that makes no sense in this race, whatever else is in the book.
pub fn Entry.check(self, race: Race) fails Refusal {
  claim succeeds == @fits(race)

  match self {
    :passing(passing) => {
      race.check_team(passing.team)
      race.check_checkpoint(passing.at)
      if passing.clock < 0 { fail :negative_time }
    }
    :group_start(start) => {
      race.check_leg(start.leg)
      if start.leg == 0 { fail :no_exchange_there }
      if start.teams.is_empty() { fail :no_teams }
      for team in start.teams { race.check_team(team) }
      if start.clock < 0 { fail :negative_time }
    }
  }
}

pub spec fn Entry.fits(self, race: Race) -> Bool {
  match self {
    :passing(passing) =>
      0 <= passing.team < race.team_count and race.has(passing.at) and passing.clock >= 0
    :group_start(start) => 1 <= start.leg < race.legs.size
      and start.clock >= 0
      and start.teams.size > 0
      and start.teams.all(team => 0 <= team < race.team_count)
  }
}

// The watch at an exchange also times the group starts onto the next leg.
pub fn Entry.was_timed_at(self, at: Checkpoint, race: Race) -> Bool {
  require 0 <= at.leg < race.legs.size

  match self {
    :passing(passing) => passing.at == at
    :group_start(start) => start.leg == at.leg + 1 and at == race.end_of(at.leg)
  }
}

// Returns the same entry, that many seconds later.
pub fn Entry.shifted(self, seconds: Seconds) -> Entry fails Refusal {
  match self {
    :passing(passing) => :passing(Passing { ..passing, clock: shift_clock(passing.clock, seconds) })
    :group_start(start) =>
      :group_start(GroupStart { ..start, clock: shift_clock(start.clock, seconds) })
  }
}

fn shift_clock(clock: Seconds, seconds: Seconds) -> Seconds fails Refusal {
  shifted = Int(clock) + seconds
  if shifted < 0 { fail :negative_time }
  Seconds.of(shifted) else fail :past_clock_limit
}
