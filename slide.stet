// Slides changes along repeated items. Adding "ab" at the start of "abc" has the same effect as
// adding "ba" after its "a", or "ab" after its "b".

part of readable

// Moves each change to its best position between its neighbors. One that comes just after a change
// that moved waits for the next pass, by when the two may have been joined.
fn Sequences.slide_all<T: Equal>(self, scores: Scores, script: [Change]) -> List<Change> {
  proved require @is_correct(script) and @is_covered_by(scores)
  claim @is_correct(result) and edited_items(result) == edited_items(script)
  claim result == script or scores.is_progress(script, result)
  claim (result == script) == @are_best_placed(scores, script)

  var slid = copy script
  for index in 0..script.size {
    invariant slid.size == script.size and @is_correct(slid)
    invariant slid[index..] == script[index..] and edited_items(slid) == edited_items(script)
    invariant slid == script or scores.is_progress(script, slid)
    invariant (slid == script) == every i in 0..index { @is_best_placed(scores, script, i) }

    // Following a neighbor at once would make a row of changes chase each other down a long run, or
    // each cross all the room that the others left. Either takes quadratic time.
    if index > 0 and slid[index - 1] != script[index - 1] { continue }

    change = slid[index]
    shift = @best_shift(scores, change, match_start(slid, index), @match_end(slid, index + 1))
    slid[index] = change.moved(shift)
  }

  slid
}

// How far to move a change so that it scores best. Of positions that tie, the last wins.
fn Sequences.best_shift<T: Equal>(
  self,
  scores: Scores,
  change: Change,
  floor: Position,
  ceiling: Position,
) -> Int {
  proved require @fits(change, floor, ceiling) and @is_covered_by(scores)
  claim @can_slide(change, result) and @fits(change.moved(result), floor, ceiling)
  claim every shift in floor.before - change.start.before..=ceiling.before - change.end.before {
    if @can_slide(change, shift) { scores.prefers(change, result, shift) }
  }

  first = -@room_behind(change, floor)
  last = @room_ahead(change, ceiling)
  var best = first
  for shift in first + 1..last + 1 {
    invariant every other in first..shift { scores.prefers(change, best, other) }

    if scores.of_change(change, shift) >= scores.of_change(change, best) { best = shift }
  }

  best
}

// How far back a change can slide, without its start passing `floor`.
fn Sequences.room_behind<T: Equal>(self, change: Change, floor: Position) -> Int {
  proved require @contains(change) and @is_match(floor, change.start)
  claim 0 <= result <= change.start.before - floor.before
  claim every shift in floor.before - change.start.before..=0 {
    @can_slide(change, shift) == (shift >= -result)
  }

  var room = 0
  while room < change.start.before - floor.before and @repeats_at(change, -room - 1) { room += 1 }
  room
}

// How far forward a change can slide, without its end passing `ceiling`.
fn Sequences.room_ahead<T: Equal>(self, change: Change, ceiling: Position) -> Int {
  proved require @contains(change) and @is_match(change.end, ceiling)
  claim 0 <= result <= ceiling.before - change.end.before
  claim every shift in 0..=ceiling.before - change.end.before {
    @can_slide(change, shift) == (shift <= result)
  }

  var room = 0
  while room < ceiling.before - change.end.before and @repeats_at(change, room) { room += 1 }
  room
}

// Whether each sequence has the same item at `offset` from the change's start as from its end.
fn Sequences.repeats_at<T: Equal>(self, change: Change, offset: Int) -> Bool {
  @before[change.start.before + offset] == @before[change.end.before + offset]
    and @after[change.start.after + offset] == @after[change.end.after + offset]
}

fn Change.moved(self, shift: Int) -> Change {
  Change { start: @start.moved(shift), end: @end.moved(shift) }
}

fn Position.moved(self, shift: Int) -> Position {
  Position { before: @before + shift, after: @after + shift }
}

// Whether a change accounts for all that differs from `floor` to `ceiling`.
spec fn Sequences.fits<T: Equal>(self, change: Change, floor: Position, ceiling: Position) -> Bool {
  @is_match(floor, change.start) and @contains(change) and @is_match(change.end, ceiling)
}
