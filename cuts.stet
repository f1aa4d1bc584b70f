// Where the caller's cut rule lets a change start and finish.

part of readable

// Whether each boundary of each sequence may be cut, including its two ends.
data Cuts { before: List<Bool>, after: List<Bool> }

// The cut rule that a caller gets by giving none.
pub fn anywhere<T>(_items: [T], _at: Size) -> Bool { true }

fn allowed_cuts<T>(items: [T], cut_rule: fn([T], Size) -> Bool) -> List<Bool> {
  claim result.size == items.size + 1 and result[0] and result[items.size]
  claim every at in 1..items.size { result[at] == cut_rule(items, at) }

  List.filled_by(items.size + 1, at => at == 0 or at == items.size or cut_rule(items, at))
}

fn Cuts.allow(self, at: Position) -> Bool { @before[at.before] and @after[at.after] }

// Unlike a score, this counts a side with no items, since an insertion parts the old items too.
fn Cuts.is_clean(self, change: Change) -> Bool { @allow(change.start) and @allow(change.end) }

// Whether there's an answer for each boundary, and the ends of both sequences may be cut.
spec fn Sequences.is_cut_by(self, cuts: Cuts) -> Bool {
  cuts.before.size == @before.size + 1
    and cuts.after.size == @after.size + 1
    and cuts.before[0]
    and cuts.before[@before.size]
    and cuts.after[0]
    and cuts.after[@after.size]
}
