// How natural the boundaries are at which a script cuts the sequences.

part of readable

// How natural it is to start or end a change at some boundary between two items. Higher is better.
// A boundary that scores above 0 is natural, and any other is awkward.
pub type Score = i32

// The score of every boundary of each sequence, including its two ends.
data Scores { before: List<Score>, after: List<Score> }

// What a change would score if it were moved by `shift` items: the total for both ends of what it
// removes, and both ends of what it adds.
fn Scores.of_change(self, change: Change, shift: Int) -> Int {
  span_score(@before, change.start.before + shift, change.end.before + shift)
    + span_score(@after, change.start.after + shift, change.end.after + shift)
}

fn span_score(scores: [Score], start: Int, end: Int) -> Int {
  if start == end { 0 } else { Int(scores[start]) + scores[end] }
}

// The lowest score among the ends of what a change removes and of what it adds.
fn Scores.worst_end(self, change: Change) -> Score {
  min(
    span_worst_end(@before, change.start.before, change.end.before),
    span_worst_end(@after, change.start.after, change.end.after),
  )
}

// An empty span has no ends, so it's never the worst.
fn span_worst_end(scores: [Score], start: Size, end: Size) -> Score {
  if start == end { i32.max_value() } else { min(scores[start], scores[end]) }
}

// Whether a change only adds or only removes, and does so between natural boundaries, as a new
// paragraph does. It reads well as it is, so it isn't spoiled for the sake of having fewer changes.
fn Scores.is_whole_block(self, change: Change) -> Bool {
  if change.removed_count() == 0 {
    is_natural_span(@after, change.start.after, change.end.after)
  } else {
    change.added_count() == 0 and is_natural_span(@before, change.start.before, change.end.before)
  }
}

fn is_natural_span(scores: [Score], start: Size, end: Size) -> Bool {
  scores[start] > 0 and scores[end] > 0
}
