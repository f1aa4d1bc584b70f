// How natural the boundaries are at which a script cuts the sequences.

part of readable

// How natural it is to start or end a change at some boundary between two items. Higher is better.
// A boundary that scores above 0 is natural, and any other is awkward.
pub type Score = i32

// The score of every boundary of each sequence, including its two ends. Asking for each just once
// means that a change can't be sent back and forth by a function whose answers vary. `cuts`
// outranks the scores, since a boundary that may not be cut is worse than any that may.
data Scores { before: List<Score>, after: List<Score>, cuts: Cuts }

fn Sequences.scores(
  self,
  score: fn([T], Size) -> Score,
  cut_rule: fn([T], Size) -> Bool,
) -> Scores {
  claim @is_covered_by(result)
  claim every at, each in result.before { each == score(@before, at) }
  claim every at, each in result.after { each == score(@after, at) }
  claim every at in 1..@before.size { result.cuts.before[at] == cut_rule(@before, at) }
  claim every at in 1..@after.size { result.cuts.after[at] == cut_rule(@after, at) }

  Scores {
    before: List.filled_by(@before.size + 1, at => score(@before, at)),
    after: List.filled_by(@after.size + 1, at => score(@after, at)),
    cuts: Cuts { before: allowed_cuts(@before, cut_rule), after: allowed_cuts(@after, cut_rule) },
  }
}

// How good a change would be if it were moved by `shift` items. Being clean counts for more than
// any score.
fn Scores.rank(self, change: Change, shift: Int) -> (Bool, Int) {
  (@cuts.is_clean(change.moved(shift)), @of_change(change, shift))
}

// What a change would score if it were moved by `shift` items: the total for both ends of what it
// removes, and both ends of what it adds.
fn Scores.of_change(self, change: Change, shift: Int) -> Int {
  span_score(@before, change.start.before + shift, change.end.before + shift)
    + span_score(@after, change.start.after + shift, change.end.after + shift)
}

fn span_score(scores: [Score], start: Int, end: Int) -> Int {
  if start == end { 0 } else { Int(scores[start]) + scores[end] }
}

// The lowest score among the ends of what a change removes and of what it adds.
fn Scores.worst_end(self, change: Change) -> Score {
  min(
    span_worst_end(@before, change.start.before, change.end.before),
    span_worst_end(@after, change.start.after, change.end.after),
  )
}

// An empty span has no ends, so it's never the worst.
fn span_worst_end(scores: [Score], start: Size, end: Size) -> Score {
  if start == end { i32.max_value() } else { min(scores[start], scores[end]) }
}

// Whether a change only adds or only removes, and does so between natural boundaries, as a new
// paragraph does. It reads well as it is, so it isn't spoiled for the sake of having fewer changes.
fn Scores.is_whole_block(self, change: Change) -> Bool {
  if change.removed_count() == 0 {
    is_natural_span(@after, change.start.after, change.end.after)
  } else {
    change.added_count() == 0 and is_natural_span(@before, change.start.before, change.end.before)
  }
}

fn is_natural_span(scores: [Score], start: Size, end: Size) -> Bool {
  scores[start] > 0 and scores[end] > 0
}

spec fn Sequences.is_covered_by(self, scores: Scores) -> Bool {
  scores.before.size == @before.size + 1
    and scores.after.size == @after.size + 1
    and @is_cut_by(scores.cuts)
}
