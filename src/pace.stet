// The pace that gets a runner to the exchange before the cutoff.

import ./exchange { cutoff_for_results, is_cutoff_for_results }
import ./marks { Mark }
import ./race { Meters, Seconds, SecondsPerKm }
import ./timings { Timings }

// What's left to do, from the last spot where the runner was timed, or in a forecast, from an
// expected start.
pub data Target {
  // On the race clock.
  cutoff: Int,
  meters_left: Meters,
  // Up to the last second before the cutoff. It's negative if the cutoff had already come.
  seconds_left: Int,
  // The slowest whole-second pace that's enough, or 0 if none is.
  seconds_per_km: Int,
}

// `unknown` means that a time which the answer depends on is missing or disputed. `out_of_reach`
// means that it would take more than the race's fastest pace. After `handed_over` or `sent_off`,
// the next runner has already left.
pub type Pace = unknown | no_cutoff | needed(Target) | out_of_reach(Target) | handed_over | sent_off

pub fn pace_of(timings: Timings, team: Int, leg: Int) -> Pace {
  require 0 <= leg < timings.race.legs.size
  claim is_pace_for(result, timings, team, leg)

  if pace_without_target(timings, team, leg) is some(pace) { return pace }

  // A team that a group start doesn't name has presumably come in, though its time hasn't.
  if not timings.group_starts(leg + 1).is_empty() { return :unknown }

  race = timings.race

  // A team that's in but untimed may be the leader, and then the real cutoff is sooner. The entries
  // can't say whether a disputed runner is in, so the same goes for them.
  if race.legs[leg].cutoff is :behind_leader(_)
      and race.teams()
        .any(other => is_in_untimed(timings, other, leg) or timings.is_disputed(other, leg)) {
    return :unknown
  }

  cutoff = cutoff_for_results(timings, leg) else return :unknown
  (meters, clock) = timings.last_seen(team, leg) else return :unknown
  pace_to_beat(cutoff, clock, race.legs[leg].meters - meters, race.fastest_pace)
}

// Returns the answer for a runner who has no cutoff to beat, or is no longer racing it.
pub fn pace_without_target(timings: Timings, team: Int, leg: Int) -> Pace? {
  require 0 <= leg < timings.race.legs.size

  if leg == timings.race.legs.size - 1 { return :no_cutoff }
  if timings.was_sent_off(team, leg + 1) {
    return if timings.is_disputed(team, leg + 1) { :unknown } else { :sent_off }
  }

  if timings.finish(team, leg) is not none { return :handed_over }
  if timings.race.legs[leg].cutoff is :no_cutoff { return :no_cutoff }
  if is_in_untimed(timings, team, leg) { :unknown } else { none }
}

// Whether the entries show that a team has reached the exchange, but not when.
pub fn is_in_untimed(timings: Timings, team: Int, leg: Int) -> Bool {
  require 0 <= leg < timings.race.legs.size
  claim result == is_in_at_unknown_time(timings, team, leg)

  if timings.finish(team, leg) is not none { return false }
  timings.entered(team, timings.race.end_of(leg)) is not none
    or timings.has_entries_after(team, leg)
}

pub fn pace_to_beat(
  cutoff: Int,
  clock: Seconds,
  meters_left: Meters,
  fastest: SecondsPerKm,
) -> Pace {
  require meters_left > 0 and fastest > 0 and -(1 << 32) <= cutoff <= 1 << 32

  // The pace is enough, and one that's a second slower per km isn't.
  claim if result is :needed(target) {
    target.seconds_per_km >= fastest
      and is_in_time(clock, meters_left, target.seconds_per_km, cutoff)
      and not is_in_time(clock, meters_left, target.seconds_per_km + 1, cutoff)
  }

  // Nobody is told to give up who could still make it.
  claim (result is :needed(_)) == is_in_time(clock, meters_left, fastest, cutoff)

  seconds_left = cutoff - 1 - clock
  seconds_per_km = max(seconds_left, 0) * 1000 / meters_left
  target = Target { cutoff, meters_left, seconds_left, seconds_per_km }
  if seconds_per_km >= fastest { :needed(target) } else { :out_of_reach(target) }
}

// What each answer promises.
pub spec fn is_pace_for(pace: Pace, timings: Timings, team: Int, leg: Int) -> Bool {
  race = timings.race
  if not 0 <= leg < race.legs.size { return false }
  has_cutoff = leg < race.legs.size - 1 and race.legs[leg].cutoff is not :no_cutoff
  match pace {
    :needed(target) | :out_of_reach(target) =>
      is_target_for(target, timings, team, leg) and is_answer_to(target, pace, race.fastest_pace)
    :handed_over =>
      timings.finish(team, leg) is not none and not timings.was_sent_off(team, leg + 1)
    :sent_off => timings.was_sent_off(team, leg + 1) and not timings.is_disputed(team, leg + 1)
    :no_cutoff => not has_cutoff
    // It's never unknown if it could be worked out.
    :unknown => if timings.was_sent_off(team, leg + 1) {
      timings.is_disputed(team, leg + 1)
    } else {
      has_cutoff
        and timings.finish(team, leg) is none
        and (is_pace_held_back(timings, team, leg) or timings.has_no_known_time(team, leg))
    }
  }
}

// A pace that's needed is enough, and one that's a second slower per km isn't. Nobody is told to
// give up who could still make it.
pub spec fn is_answer_to(target: Target, pace: Pace, fastest: Int) -> Bool {
  if pace is not :needed(_) { return not target.is_met_at(fastest) }
  target.seconds_per_km >= fastest
    and target.is_met_at(target.seconds_per_km)
    and not target.is_met_at(target.seconds_per_km + 1)
}

// The target runs from where the runner was last timed to the leg's real cutoff.
spec fn is_target_for(target: Target, timings: Timings, team: Int, leg: Int) -> Bool {
  0 <= leg < timings.race.legs.size - 1
    and target.meters_left > 0
    and is_cutoff_for_results(timings, leg, target.cutoff)
    and not is_pace_held_back(timings, team, leg)
    and timings.was_last_seen(
      team,
      leg,
      timings.race.legs[leg].meters - target.meters_left,
      target.last_timed(),
    )
}

pub spec fn Target.last_timed(self) -> Int { @cutoff - 1 - @seconds_left }

spec fn Target.is_met_at(self, seconds_per_km: Int) -> Bool {
  is_in_time(@last_timed(), @meters_left, seconds_per_km, @cutoff)
}

// The runner gets no pace to run, even if their own last time is known.
spec fn is_pace_held_back(timings: Timings, team: Int, leg: Int) -> Bool {
  if not 0 <= leg < timings.race.legs.size { return true }
  may_already_be_in(timings, team, leg)
    or (timings.race.legs[leg].cutoff is :behind_leader(_) and may_lack_leaders_time(timings, leg))
}

// The team is in at an unknown time, or some team has been sent off from this exchange.
spec fn may_already_be_in(timings: Timings, team: Int, leg: Int) -> Bool {
  is_in_at_unknown_time(timings, team, leg) or any start: Mark {
    timings.has(start) and start.at.leg == leg + 1 and start.at.meters == 0
  }
}

// Some team is in at an unknown time or has a disputed runner, or no arrival is known yet.
spec fn may_lack_leaders_time(timings: Timings, leg: Int) -> Bool {
  if not 0 <= leg < timings.race.legs.size { return true }
  (any team in 0..timings.race.team_count {
    is_in_at_unknown_time(timings, team, leg) or timings.is_disputed(team, leg)
  }) or every team in 0..timings.race.team_count { timings.finish(team, leg) is none }
}

// The team has a mark at the exchange or beyond, but its time at the exchange isn't known.
pub spec fn is_in_at_unknown_time(timings: Timings, team: Int, leg: Int) -> Bool {
  0 <= leg < timings.race.legs.size and timings.finish(team, leg) is none and any mark: Mark {
    timings.has(mark)
      and mark.team == team
      and (mark.at.leg > leg or mark.at == timings.race.end_of(leg))
  }
}

// The runner arrives with a whole second to spare, which covers the fraction that the clock dropped
// at the last checkpoint. This counts in milliseconds.
spec fn is_in_time(clock: Int, meters: Int, seconds_per_km: Int, cutoff: Int) -> Bool {
  (clock + 1) * 1000 + meters * seconds_per_km <= cutoff * 1000
}
