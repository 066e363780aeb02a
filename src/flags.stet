// What a caller is told about the entries that can't all be true.

import ./clash { Clash }
import ./entry { Line }

pub table Problem         | wording: Str {
  two_times               | "two different times were entered for the same spot"
  out_of_order            | "the time is earlier than one further back on the course"
  too_fast                | "nobody could have run that fast"
  already_arrived         | "the runner was sent off after the teammate had arrived"
  left_out_of_group_start | "the runner came in after a group start that doesn't name the team"
  no_group_start          | "the runner came in after the cutoff, but no group start was entered"
  sent_off_too_soon       | "the runner was sent off before any team could have reached the exchange"
}

// Returns a sentence to show to the timekeeper. It needn't be freed.
export fn Problem.message(self) -> Str { @wording }

// A line that can't be right, or two that can't both be. `team` and `leg` say what `line` is about.
pub data Flag { problem: Problem, team: Int, leg: Int, line: Int, other_line: Int? }

pub spec fn Flag.reports(self, clash: Clash) -> Bool {
  @problem == clash.problem and @team == clash.mark.team and @leg == clash.mark.at.leg
}

pub spec fn Flag.names(self, line: Int) -> Bool { @line == line or @other_line == line }

// The flag's lines stand, and have the clash's marks.
pub spec fn Flag.cites(self, clash: Clash, lines: [Line]) -> Bool {
  0 <= @line < lines.size
    and clash.mark.is_on(lines[@line])
    and if clash.other is some(other) {
      @other_line is some(number) and 0 <= number < lines.size and other.is_on(lines[number])
    } else {
      @other_line is none
    }
}
