// Slides changes along repeated items. Adding "ab" at the start of "abc" has the same effect as
// adding "ba" after its "a", or "ab" after its "b".

part of readable

// Moves each change to its best position between its neighbors. One that comes just after a change
// that moved waits for the next pass, by when the two may have been joined.
fn Sequences.slide_all<T: Equal>(self, scores: Scores, script: [Change]) -> List<Change> {
  proved require @is_correct(script) and @is_covered_by(scores)
  claim @is_correct(result) and edited_items(result) == edited_items(script)
  claim result == script or scores.is_progress(script, result)
  claim if result == script { @are_best_placed(scores, script) }

  var slid = copy script
  for index in 0..script.size {
    invariant slid.size == script.size and @is_correct(slid)
    invariant slid[index..] == script[index..] and edited_items(slid) == edited_items(script)
    invariant slid == script or scores.is_progress(script, slid)
    invariant if slid == script {
      every i in 0..index { @is_best_placed(scores, script, i) }
    }

    // Following a neighbor at once would make a row of changes chase each other down a long run, or
    // each cross all the room that the others left. Either takes quadratic time.
    if index > 0 and slid[index - 1] != script[index - 1] { continue }

    change = slid[index]
    shift = @best_shift(scores, change, match_start(slid, index), @match_end(slid, index + 1))
    slid[index] = change.moved(shift)
  }

  slid
}

// How far to move a change so that it scores best. Of positions that tie, the last wins.
fn Sequences.best_shift<T: Equal>(
  self,
  scores: Scores,
  change: Change,
  floor: Position,
  ceiling: Position,
) -> Int {
  proved require @fits(change, floor, ceiling) and @is_covered_by(scores)
  claim @can_slide(change, result, floor, ceiling)
  claim every shift: Int {
    if @can_slide(change, shift, floor, ceiling) { scores.prefers(change, result, shift) }
  }

  first = -@room_behind(change, floor)
  last = @room_ahead(change, ceiling)
  var best = first
  for shift in first + 1..last + 1 {
    invariant every other in first..shift { scores.prefers(change, best, other) }

    if scores.of_change(change, shift) >= scores.of_change(change, best) { best = shift }
  }

  best
}

// How far back a change can slide, without its start passing `floor`.
fn Sequences.room_behind<T: Equal>(self, change: Change, floor: Position) -> Int {
  proved require @contains(change) and @is_match(floor, change.start)
  claim 0 <= result <= change.start.before - floor.before
  claim every offset in -result..0 { @repeats_at(change, offset) }
  claim result == change.start.before - floor.before or not @repeats_at(change, -result - 1)

  var room = 0
  while room < change.start.before - floor.before and @repeats_at(change, -room - 1) { room += 1 }
  room
}

// How far forward a change can slide, without its end passing `ceiling`.
fn Sequences.room_ahead<T: Equal>(self, change: Change, ceiling: Position) -> Int {
  proved require @contains(change) and @is_match(change.end, ceiling)
  claim 0 <= result <= ceiling.before - change.end.before
  claim every offset in 0..result { @repeats_at(change, offset) }
  claim result == ceiling.before - change.end.before or not @repeats_at(change, result)

  var room = 0
  while room < ceiling.before - change.end.before and @repeats_at(change, room) { room += 1 }
  room
}

// Whether each sequence has the same item at `offset` from the change's start as from its end.
fn Sequences.repeats_at<T: Equal>(self, change: Change, offset: Int) -> Bool {
  @before[change.start.before + offset] == @before[change.end.before + offset]
    and @after[change.start.after + offset] == @after[change.end.after + offset]
}

fn Change.moved(self, shift: Int) -> Change {
  Change { start: @start.moved(shift), end: @end.moved(shift) }
}

fn Position.moved(self, shift: Int) -> Position {
  Position { before: @before + shift, after: @after + shift }
}

// Whether a change accounts for all that differs from `floor` to `ceiling`.
spec fn Sequences.fits<T: Equal>(self, change: Change, floor: Position, ceiling: Position) -> Bool {
  @is_match(floor, change.start) and @contains(change) and @is_match(change.end, ceiling)
}

// Whether a change can move by `shift`, passing only repeated items, and stay within the limits.
spec fn Sequences.can_slide<T: Equal>(
  self,
  change: Change,
  shift: Int,
  floor: Position,
  ceiling: Position,
) -> Bool {
  floor.before <= change.start.before + shift
    and change.end.before + shift <= ceiling.before
    and every offset in min(shift, 0)..max(shift, 0) { @repeats_at(change, offset) }
}

// Whether moving a change by `chosen` scores more than by `other`, or ties and is no earlier.
spec fn Scores.prefers(self, change: Change, chosen: Int, other: Int) -> Bool {
  @of_change(change, chosen) > @of_change(change, other)
    or (@of_change(change, chosen) == @of_change(change, other) and chosen >= other)
}

// Whether a change's position is preferred to every other that it could slide to.
spec fn Sequences.is_best_placed<T: Equal>(
  self,
  scores: Scores,
  script: [Change],
  index: Int,
) -> Bool {
  floor = if index == 0 { origin } else { script[index - 1].end }
  ceiling = if index + 1 == script.size { @end() } else { script[index + 1].start }
  every shift: Int {
    if @can_slide(script[index], shift, floor, ceiling) { scores.prefers(script[index], 0, shift) }
  }
}

spec fn Sequences.are_best_placed<T: Equal>(self, scores: Scores, script: [Change]) -> Bool {
  every index in 0..script.size { @is_best_placed(scores, script, index) }
}
