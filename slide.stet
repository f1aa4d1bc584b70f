// Slides changes along repeated items. Adding "ab" at the start of "abc" has the same effect as
// adding "ba" after its "a", or "ab" after its "b".

part of readable

// Moves the change at each of `places` to its best position between its neighbors. One that comes
// just after a change that moved waits for the next pass, by when the two may have been joined.
fn Sequences.slide_all<T: Equal>(self, boundaries: Boundaries, edit draft: Draft, places: [Int]) {
  proved require @is_sound(draft) and draft.disturbed.is_empty() and @is_covered_by(boundaries)
  claim @is_sound(draft) and draft.follows(old draft)
  claim only_grew(old draft.changes, draft.changes, 0)
  claim boundaries.cuts.stay_clean(old draft.changes, draft.changes)
  claim draft.disturbed.is_empty() or boundaries.is_progress(old draft.changes, draft.changes)
  claim every place in places {
    draft.disturbed.has(place) or @is_best_at(boundaries, draft, place)
  }

  claim draft.disturbed.is_empty()
    or any place in places { not @is_best_at(boundaries, old draft, place) }

  var waiting: Int? = none
  for index, place in places {
    invariant @is_sound(draft) and draft.follows(old draft)
    invariant only_grew(old draft.changes, draft.changes, 0)
    invariant boundaries.cuts.stay_clean(old draft.changes, draft.changes)
    invariant draft.disturbed.is_empty() or boundaries.is_progress(old draft.changes, draft.changes)
    invariant if waiting is some(next) { draft.disturbed.has(next) }
    invariant every seen in places[..index] {
      draft.disturbed.has(seen) or @is_best_at(boundaries, draft, seen)
    }

    invariant draft.disturbed.is_empty()
      or any seen in places { not @is_best_at(boundaries, old draft, seen) }

    // Following a neighbor at once would make a row of changes chase each other down a long run, or
    // each cross all the room that the others left. Either takes quadratic time.
    if waiting == place { continue }

    site = draft.site(place) else continue
    shift = @best_shift(boundaries, site.change, site.floor(), site.ceiling(@end()))
    if shift != 0 {
      draft.put(place, site.change.moved(shift))
      waiting = draft.links[place].next
    }
  }
}

// How far to move a change so that it ranks best. Of positions that tie, the last wins.
fn Sequences.best_shift<T: Equal>(
  self,
  boundaries: Boundaries,
  change: Change,
  floor: Position,
  ceiling: Position,
) -> Int {
  proved require @fits(change, floor, ceiling) and @is_covered_by(boundaries)
  claim @can_slide(change, result) and @fits(change.moved(result), floor, ceiling)
  claim every shift in floor.before - change.start.before..=ceiling.before - change.end.before {
    if @can_slide(change, shift) { boundaries.prefers(change, result, shift) }
  }

  first = -@room_behind(change, floor)
  last = @room_ahead(change, ceiling)
  var best = first, best_rank = boundaries.rank(change, first)
  for shift in first + 1..last + 1 {
    // `best` is preferred to every position that's been tried.
    invariant every other in first..shift { boundaries.prefers(change, best, other) }
    invariant best_rank == boundaries.rank(change, best)

    rank = boundaries.rank(change, shift)
    if rank >= best_rank {
      best = shift
      best_rank = rank
    }
  }

  best
}

// How far back a change can slide, without its start passing `floor`.
fn Sequences.room_behind<T: Equal>(self, change: Change, floor: Position) -> Int {
  proved require @contains(change) and @is_match(floor, change.start)
  claim 0 <= result <= change.start.before - floor.before
  claim every shift in floor.before - change.start.before..=0 {
    @can_slide(change, shift) == (shift >= -result)
  }

  var room = 0
  while room < change.start.before - floor.before and @repeats_at(change, -room - 1) { room += 1 }
  room
}

// How far forward a change can slide, without its end passing `ceiling`.
fn Sequences.room_ahead<T: Equal>(self, change: Change, ceiling: Position) -> Int {
  proved require @contains(change) and @is_match(change.end, ceiling)
  claim 0 <= result <= ceiling.before - change.end.before
  claim every shift in 0..=ceiling.before - change.end.before {
    @can_slide(change, shift) == (shift <= result)
  }

  var room = 0
  while room < ceiling.before - change.end.before and @repeats_at(change, room) { room += 1 }
  room
}

// Whether each sequence has the same item at `offset` from the change's start as from its end.
fn Sequences.repeats_at<T: Equal>(self, change: Change, offset: Int) -> Bool {
  @before[change.start.before + offset] == @before[change.end.before + offset]
    and @after[change.start.after + offset] == @after[change.end.after + offset]
}

fn Change.moved(self, shift: Int) -> Change {
  Change { start: @start.moved(shift), end: @end.moved(shift) }
}

fn Position.moved(self, shift: Int) -> Position {
  Position { before: @before + shift, after: @after + shift }
}

// Whether a change accounts for all that differs from `floor` to `ceiling`.
spec fn Sequences.fits<T: Equal>(self, change: Change, floor: Position, ceiling: Position) -> Bool {
  @is_match(floor, change.start) and @contains(change) and @is_match(change.end, ceiling)
}
