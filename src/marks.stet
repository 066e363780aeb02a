// Turns the book's lines into one form, in which a group start is a time at 0 m for each team in
// it.

import ./entry { Line }
import ./race { Checkpoint, Meters, Race, Seconds, start_of }

// A team's runner was at a spot at a time. It doesn't say on which line, so that no result can
// depend on when an entry was made, or on what was struck out before it.
pub data Mark { team: Int, at: Checkpoint, clock: Seconds }

// The person who runs one leg for one team.
pub data Runner { team: Int, leg: Int }

pub fn Mark.runner(self) -> Runner { Runner { team: @team, leg: @at.leg } }

pub fn Mark.is_group_start(self) -> Bool { @at.meters == 0 }

// What `standing_marks` sorts by.
pub fn Mark.sort_key(self) -> (Int, Int, Meters, Seconds) { (@team, @at.leg, @at.meters, @clock) }

// There's such a team and such a spot, and nobody is sent off on the first leg.
pub spec fn Mark.fits(self, race: Race) -> Bool {
  0 <= @team < race.team_count and race.covers(@at) and @at != start_of(0) and @clock >= 0
}

// Marks go a team at a time, along the course, and then by time.
pub spec fn Mark.precedes(self, other: Mark) -> Bool {
  (@team, @at.leg, @at.meters, @clock) < (other.team, other.at.leg, other.at.meters, other.clock)
}

pub spec fn is_in_order(marks: [Mark]) -> Bool {
  every later in 0..marks.size {
    every earlier in 0..later { marks[earlier].precedes(marks[later]) }
  }
}

// The line stands, and says just what the mark does.
pub spec fn Mark.is_on(self, line: Line) -> Bool {
  line.state is :stands and match line.entry {
    :passing(passing) => passing.team == @team and passing.at == @at and passing.clock == @clock
    :group_start(start) =>
      start.teams.has(@team) and start.leg == @at.leg and @at.meters == 0 and start.clock == @clock
  }
}

pub spec fn Mark.is_from(self, lines: [Line]) -> Bool {
  any line in lines { @is_on(line) }
}

// Returns the marks of the lines that stand, once each, a team at a time, in order along the
// course.
pub fn standing_marks(lines: [Line]) -> List<Mark> {
  claim every mark: Mark { result.has(mark) == mark.is_from(lines) }
  claim is_in_order(result)

  var marks = List<Mark>()
  for line in lines { add_marks(edit marks, line) }
  marks.sort_by(mark => mark.sort_key())
  marks.dedup()
  marks
}

pub fn add_marks(edit marks: List<Mark>, line: Line) {
  claim every mark: Mark {
    marks.has(mark) == ((old marks).has(mark) or mark.is_on(line))
  }

  if line.state is not :stands { return }
  match line.entry {
    :passing(passing) =>
      marks.push(Mark { team: passing.team, at: passing.at, clock: passing.clock })
    :group_start(start) => {
      for team in start.teams {
        marks.push(Mark { team, at: start_of(start.leg), clock: start.clock })
      }
    }
  }
}

// Two sets of lines say the same, whatever their order, their repeats and what they struck out.
pub spec fn say_the_same(lines: [Line], others: [Line]) -> Bool {
  every mark: Mark { mark.is_from(lines) == mark.is_from(others) }
}

pub proof fn same_marks(lines: [Line], others: [Line]) {
  require say_the_same(lines, others)
  claim standing_marks(lines) == standing_marks(others)

  same_members_sorted(standing_marks(lines), standing_marks(others), (a, b) => a.precedes(b))
}
