// Turns clashes into flags, by looking up the lines that their marks are on.

import ./clash { Clash, flagged_marks }
import ./entry { Line }
import ./flags { Flag }
import ./marks { Mark, add_marks }

// Finds the lines that each clash is about.
pub fn flags_for(clashes: [Clash], lines: [Line]) -> List<Flag> {
  proved require every clash in clashes {
    clash.mark.is_from(lines) and if clash.other is some(other) { other.is_from(lines) }
  }

  claim result.size == clashes.size
  claim every at, flag in result { flag.reports(clashes[at]) and flag.cites(clashes[at], lines) }

  numbers = first_lines(lines, Set.of(flagged_marks(clashes)))
  clashes.map(clash => Flag {
    problem: clash.problem,
    team: clash.mark.team,
    leg: clash.mark.at.leg,
    line: numbers[clash.mark],
    other_line: clash.other.map(other => numbers[other]),
  })
}

// Returns the number of the first line that each of the `wanted` marks is on.
fn first_lines(lines: [Line], wanted: Set<Mark>) -> Map<Mark, Int> {
  claim every mark in wanted { result.has(mark) or not mark.is_from(lines) }
  claim every mark, number in result { 0 <= number < lines.size and mark.is_on(lines[number]) }

  var numbers = Map<Mark, Int>(), marks = List<Mark>()
  for number, line in lines {
    invariant every mark in wanted {
      numbers.has(mark) or every earlier in 0..number { not mark.is_on(lines[earlier]) }
    }

    marks.clear()
    add_marks(edit marks, line)
    spec before = numbers
    for index, mark in marks {
      invariant every found, _ in before { numbers.has(found) }
      invariant every done in marks[..index] { numbers.has(done) or not wanted.has(done) }

      if wanted.has(mark) and not numbers.has(mark) { numbers[mark] = number }
    }
  }

  numbers
}
