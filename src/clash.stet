// A flag as the reconciling sees it, which is in terms of marks and has no line numbers.

import ./flags { Problem }
import ./marks { Mark }

// A flag, with all that its lines say.
pub data Clash { problem: Problem, mark: Mark, other: Mark? }

pub spec fn Clash.is_among(self, marks: [Mark]) -> Bool {
  marks.has(@mark) and if @other is some(other) { marks.has(other) }
}

pub spec fn is_flagged(mark: Mark, clashes: [Clash]) -> Bool {
  any clash in clashes { clash.mark == mark or clash.other == mark }
}

pub fn flagged_marks(clashes: [Clash]) -> List<Mark> {
  claim every mark: Mark { result.has(mark) == is_flagged(mark, clashes) }

  clashes.map(clash => clash.mark) + clashes.filter_map(clash => clash.other)
}
