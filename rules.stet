// The terms in which the package's claims are stated. They call none of the code and share none of
// its constants, however alike they look, so that a slip in the code can't change a claim with it.

part of readable

// Whether a script turns the first sequence into the second.
spec fn Sequences.is_correct<T: Equal>(self, script: [Change]) -> Bool {
  @is_correct_to(script, Position { before: @before.size, after: @after.size })
}

// Whether a script is correct for the parts of the sequences that come before `end`.
spec fn Sequences.is_correct_to<T: Equal>(self, script: [Change], end: Position) -> Bool {
  @is_match(reached_by(script, script.size), end) and every i, change in script {
    @contains(change) and @is_match(reached_by(script, i), change.start)
  }
}

// Where the first `count` changes of a script leave off.
spec fn reached_by(script: [Change], count: Int) -> Position {
  if count == 0 { Position { before: 0, after: 0 } } else { script[count - 1].end }
}

// Whether both sequences have the same items from `start` to `end`.
spec fn Sequences.is_match<T: Equal>(self, start: Position, end: Position) -> Bool {
  @contains(Change { start, end })
    and end.before - start.before == end.after - start.after
    and every i in start.before..end.before { @before[i] == @after[i - start.before + start.after] }
}

spec fn Sequences.contains(self, change: Change) -> Bool {
  change.start.before <= change.end.before <= @before.size
    and change.start.after <= change.end.after <= @after.size
}

// Whether every change does something, and keeps at least one item between it and the next.
spec fn are_apart(script: [Change]) -> Bool {
  every i, change in script {
    change.start != change.end and (i == 0 or script[i - 1].end != change.start)
  }
}

spec fn edited_items(script: [Change]) -> Int { script.sum(change => change.edited_items()) }

spec fn Change.edited_items(self) -> Int { @end.before - @start.before + @end.after - @start.after }
