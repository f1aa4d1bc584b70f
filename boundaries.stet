// What the caller's score and cut rule say of each boundary between two items.

part of readable

// Asking about each boundary just once means that a change can't be sent back and forth by a
// function whose answers vary.
data Boundaries { scores: Scores, cuts: Cuts }

fn Sequences.boundaries(
  self,
  score: fn([T], Size) -> Score,
  cut_rule: fn([T], Size) -> Bool,
) -> Boundaries {
  claim @is_covered_by(result)
  claim every at, each in result.scores.before { each == score(@before, at) }
  claim every at, each in result.scores.after { each == score(@after, at) }
  claim every at in 1..@before.size { result.cuts.before[at] == cut_rule(@before, at) }
  claim every at in 1..@after.size { result.cuts.after[at] == cut_rule(@after, at) }

  Boundaries {
    scores: Scores {
      before: List.filled_by(@before.size + 1, at => score(@before, at)),
      after: List.filled_by(@after.size + 1, at => score(@after, at)),
    },
    cuts: Cuts { before: allowed_cuts(@before, cut_rule), after: allowed_cuts(@after, cut_rule) },
  }
}

// How good a change would be if it were moved by `shift` items. Being clean counts for more than
// any score, since a boundary that may not be cut is worse than any that may.
fn Boundaries.rank(self, change: Change, shift: Int) -> (Bool, Int) {
  (@cuts.is_clean(change.moved(shift)), @scores.of_change(change, shift))
}

spec fn Sequences.is_covered_by(self, boundaries: Boundaries) -> Bool {
  boundaries.scores.before.size == @before.size + 1
    and boundaries.scores.after.size == @after.size + 1
    and @is_cut_by(boundaries.cuts)
}
