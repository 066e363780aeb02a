// Turns the book's lines into one form, in which a group start is a time at 0 m for each team in
// it.

import ./entry { Line }
import ./race { Checkpoint, Seconds, start_of }

// A team's runner was at a spot at a time, according to a line.
pub data Mark { team: Int, at: Checkpoint, clock: Seconds, line: Int }

// The person who runs one leg for one team.
pub data Runner { team: Int, leg: Int }

pub fn Mark.runner(self) -> Runner { Runner { team: @team, leg: @at.leg } }

pub fn Mark.is_group_start(self) -> Bool { @at.meters == 0 }

// Each team's marks go leg by leg.
pub spec fn is_in_order(marks: [Mark]) -> Bool {
  every at in 1..marks.size {
    marks[at - 1].team != marks[at].team or marks[at - 1].at.leg <= marks[at].at.leg
  }
}

// The mark's line stands, and says just what the mark does.
pub spec fn Mark.is_from(self, lines: [Line]) -> Bool {
  line = lines.get(@line) else return false
  line.state is :stands and match line.entry {
    :passing(passing) => passing.team == @team and passing.at == @at and passing.clock == @clock
    :group_start(start) =>
      start.teams.has(@team) and start.leg == @at.leg and @at.meters == 0 and start.clock == @clock
  }
}

// Returns the marks of the lines that stand, a team at a time, in order along the course.
pub fn standing_marks(lines: [Line]) -> List<Mark> {
  claim every mark in result { mark.is_from(lines) }
  claim is_in_order(result)

  var marks = List<Mark>()
  for number, line in lines {
    if line.state is not :stands { continue }
    match line.entry {
      :passing(passing) => {
        marks.push(Mark { team: passing.team, at: passing.at, clock: passing.clock, line: number })
      }
      :group_start(start) => {
        at = start_of(start.leg)
        for team in start.teams {
          marks.push(Mark { team, at, clock: start.clock, line: number })
        }
      }
    }
  }

  marks.sort_by(mark => (mark.team, mark.at.leg, mark.at.meters, mark.clock))
  marks
}
