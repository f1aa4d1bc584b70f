// What an edit script is, and what makes one correct.

part of readable

// A place in both sequences, as the number of items of each that come before it.
pub data Position { before: Size, after: Size }

// Replaces the first sequence's items from `start` to `end` with the second's. Either side may be
// empty. A script is a list of changes in order, and the items that it keeps between two changes
// are a match.
pub data Change { start: Position, end: Position }

// Why a script doesn't turn the first sequence into the second.
// - `:out_of_range` has a position that's past the end of a sequence.
// - `:out_of_order` has a position that's earlier than the one before it in the script.
// - `:mismatch` has the start of a stretch that the script keeps, though the sequences differ in
//   it.
// - `:wrong_length` comes only from `from_edits`. It has the place where the steps stop short, or
//   the start of a step that runs past the end.
pub type InvalidScript =
  | out_of_range(Position)
  | out_of_order(Position)
  | mismatch(Position)
  | wrong_length(Position)

InvalidScript is Shown {
  fn text(self) -> Text {
    match self {
      :out_of_range(at) => "the script goes past the end of a sequence, to {at.label()}"
      :out_of_order(at) => "the script goes backward, to {at.label()}"
      :mismatch(at) => "the sequences differ in what the script keeps from {at.label()}"
      :wrong_length(at) => "the steps from {at.label()} don't add up to the items that are left"
    }
  }
}

const origin = Position { before: 0, after: 0 }

fn Position.label(self) -> Text { "position {@before} before and {@after} after" }

fn Position.is_at_most(self, other: Position) -> Bool {
  @before <= other.before and @after <= other.after
}

pub fn Change.removed_count(self) -> Int { @end.before - @start.before }
pub fn Change.added_count(self) -> Int { @end.after - @start.after }

// The number of items that a script removes, plus the number that it adds.
fn Sequences.length<T: Equal>(self, script: [Change]) -> Int {
  proved require @is_correct(script)
  claim 0 <= result <= @before.size + @after.size
  claim result == edited_items(script)

  var total = 0
  for index, change in script {
    invariant 0 <= total <= match_start(script, index).before + match_start(script, index).after

    total += change.removed_count() + change.added_count()
  }

  total
}

fn Sequences.growth<T: Equal>(self, script: [Change], next: [Change]) -> Int {
  proved require @is_correct(script) and @is_correct(next)

  @length(next) - @length(script)
}

data Sequences<T> { before: [T], after: [T] }

fn Sequences.end(self) -> Position { Position { before: @before.size, after: @after.size } }

// A script of n changes has n + 1 matches, which may be empty. Match i comes just before change i.
fn match_start(script: [Change], index: Size) -> Position {
  if index == 0 { origin } else { script[index - 1].end }
}

fn Sequences.match_end(self, script: [Change], index: Size) -> Position {
  script.get(index)?.start else @end()
}

fn Sequences.validate<T: Equal>(self, script: [Change]) fails InvalidScript {
  claim succeeds == @is_correct(script)

  for index, change in script {
    @validate_match(match_start(script, index), change.start)
    @validate_range(change.start, change.end)
  }

  @validate_match(match_start(script, script.size), @end())
}

fn Sequences.validate_range(self, start: Position, end: Position) fails InvalidScript {
  if not end.is_at_most(@end()) { fail :out_of_range(end) }
  if not start.is_at_most(end) { fail :out_of_order(end) }
}

fn Sequences.validate_match<T: Equal>(self, start: Position, end: Position) fails InvalidScript {
  claim succeeds == @is_match(start, end)

  @validate_range(start, end)
  if @before[start.before..end.before] != @after[start.after..end.after] { fail :mismatch(start) }
}
