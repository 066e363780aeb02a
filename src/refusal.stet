// Why a call was refused. A refused call changes nothing.
pub table Refusal    | wording: Str {
  no_teams           | "at least one team is needed"
  no_legs            | "at least one leg is needed"
  too_many_legs      | "there are too many legs to add up"
  bad_pace           | "the fastest pace must be at least 1 second per km"
  bad_distance       | "the distance is out of range"
  negative_time      | "a time can't be negative"
  no_such_team       | "there's no such team"
  no_such_leg        | "there's no such leg"
  no_exchange_there  | "there's no exchange before the first leg or after the last"
  no_such_line       | "there's no such line"
  already_struck_out | "that line was already corrected or withdrawn"
  plan_too_fast      | "the plan would mean beating the fastest pace"
  zero_shift         | "a shift can't be zero"
  nothing_to_shift   | "there are no times at that checkpoint"
  past_clock_limit   | "a time can't go past the clock's limit"
}

// Returns a sentence to show to the timekeeper. It needn't be freed.
export fn Refusal.message(self) -> Str { @wording }
