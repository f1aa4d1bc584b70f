// The terms in which the package's claims are stated. They call none of the code and share none of
// its constants, however alike they look, so that a slip in the code can't change a claim with it.

part of readable

// Whether a script turns the first sequence into the second.
spec fn Sequences.is_correct<T: Equal>(self, script: [Change]) -> Bool {
  @is_correct_to(script, Position { before: @before.size, after: @after.size })
}

// Whether a script is correct for the parts of the sequences that come before `end`.
spec fn Sequences.is_correct_to<T: Equal>(self, script: [Change], end: Position) -> Bool {
  @is_match(reached_by(script, script.size), end) and every i, change in script {
    @contains(change) and @is_match(reached_by(script, i), change.start)
  }
}

// Where the first `count` changes of a script leave off.
spec fn reached_by(script: [Change], count: Int) -> Position {
  if count == 0 { Position { before: 0, after: 0 } } else { script[count - 1].end }
}

// Whether both sequences have the same items from `start` to `end`.
spec fn Sequences.is_match<T: Equal>(self, start: Position, end: Position) -> Bool {
  @contains(Change { start, end })
    and end.before - start.before == end.after - start.after
    and every i in start.before..end.before { @before[i] == @after[i - start.before + start.after] }
}

spec fn Sequences.contains(self, change: Change) -> Bool {
  change.start.before <= change.end.before <= @before.size
    and change.start.after <= change.end.after <= @after.size
}

// Whether there's nothing left to drop, slide, join or swallow in a correct script.
spec fn Sequences.is_tidy<T: Equal>(
  self,
  boundaries: Boundaries,
  script: [Change],
  limit: Int,
) -> Bool {
  are_apart(script)
    and @are_best_placed(boundaries, script)
    and (every i in 1..script.size { not @may_join(boundaries, script[i - 1], script[i]) })
    and (every i in 1..script.size {
      not boundaries.scores.may_swallow(script[i - 1], script[i], limit)
    })
}

// Whether every change does something, and keeps at least one item between it and the next.
spec fn are_apart(script: [Change]) -> Bool {
  every i, change in script {
    change.start != change.end and (i == 0 or script[i - 1].end != change.start)
  }
}

spec fn edited_items(script: [Change]) -> Int { script.sum(change => change.edited_items()) }

spec fn Change.edited_items(self) -> Int { @end.before - @start.before + @end.after - @start.after }

// Whether each change's position is preferred to every other that it could slide to, without
// passing a neighbor.
spec fn Sequences.are_best_placed<T: Equal>(
  self,
  boundaries: Boundaries,
  script: [Change],
) -> Bool {
  every index in 0..script.size { @is_best_placed(boundaries, script, index) }
}

spec fn Sequences.is_best_placed<T: Equal>(
  self,
  boundaries: Boundaries,
  script: [Change],
  index: Int,
) -> Bool {
  change = script[index]
  floor = reached_by(script, index).before
  ceiling = if index + 1 == script.size { @before.size } else { script[index + 1].start.before }
  every shift in floor - change.start.before..=ceiling - change.end.before {
    if @can_slide(change, shift) { boundaries.prefers(change, 0, shift) }
  }
}

// Whether a change that's moved by `shift` items still leaves the same items of each sequence.
spec fn Sequences.can_slide<T: Equal>(self, change: Change, shift: Int) -> Bool {
  leaves_same_items(@before, change.start.before, change.end.before, shift)
    and leaves_same_items(@after, change.start.after, change.end.after, shift)
}

spec fn leaves_same_items<T: Equal>(items: [T], start: Int, end: Int, shift: Int) -> Bool {
  0 <= start <= end <= items.size
    and 0 <= start + shift
    and end + shift <= items.size
    and items[..start] + items[end..] == items[..start + shift] + items[end + shift..]
}

// Whether moving a change by `chosen` is at least as good as by `other`. If just one of the two
// positions is clean, it's that one that's better.
spec fn Boundaries.prefers(self, change: Change, chosen: Int, other: Int) -> Bool {
  if @cuts.is_clean_at(change, chosen) == @cuts.is_clean_at(change, other) {
    @scores.outscores(change, chosen, other)
  } else {
    @cuts.is_clean_at(change, chosen)
  }
}

// Whether every change of a script is clean, apart from any that are empty.
spec fn Cuts.are_clean(self, script: [Change]) -> Bool {
  every change in script { change.start == change.end or @is_clean_at(change, 0) }
}

// Whether a change that's moved by `shift` items may cut both sequences where it starts and where
// it finishes.
spec fn Cuts.is_clean_at(self, change: Change, shift: Int) -> Bool {
  @allow_at(change.start, shift) and @allow_at(change.end, shift)
}

spec fn Cuts.allow_at(self, at: Position, shift: Int) -> Bool {
  is_allowed(@before, at.before + shift) and is_allowed(@after, at.after + shift)
}

spec fn is_allowed(cuts: [Bool], at: Int) -> Bool { 0 <= at < cuts.size and cuts[at] }

// Whether moving a change by `chosen` scores more than by `other`, or ties and is no earlier.
spec fn Scores.outscores(self, change: Change, chosen: Int, other: Int) -> Bool {
  @total_at(change, chosen) > @total_at(change, other)
    or (@total_at(change, chosen) == @total_at(change, other) and chosen >= other)
}

// The total for both ends of what a change removes and both ends of what it adds, once it's moved.
spec fn Scores.total_at(self, change: Change, shift: Int) -> Int {
  side_score(@before, change.start.before + shift, change.end.before + shift)
    + side_score(@after, change.start.after + shift, change.end.after + shift)
}

// A side with no items has no ends to score.
spec fn side_score(scores: [Score], start: Int, end: Int) -> Int {
  if 0 <= start < end < scores.size { Int(scores[start]) + scores[end] } else { 0 }
}

// Whether one of two neighbors can slide all the way to the other, isn't spared, and would leave
// the joined change with no end that's worse than the worst of theirs, and clean if both were.
spec fn Sequences.may_join<T: Equal>(
  self,
  boundaries: Boundaries,
  first: Change,
  second: Change,
) -> Bool {
  @may_move_first(boundaries, first, second) or @may_move_second(boundaries, first, second)
}

spec fn Sequences.may_move_first<T: Equal>(
  self,
  boundaries: Boundaries,
  first: Change,
  second: Change,
) -> Bool {
  kept = kept_between(first, second)
  @may_move(boundaries.scores, first, kept)
    and boundaries.scores.joins_no_worse(first, kept, second, 0)
    and boundaries.cuts.joins_cleanly(first, kept, second, 0)
}

spec fn Sequences.may_move_second<T: Equal>(
  self,
  boundaries: Boundaries,
  first: Change,
  second: Change,
) -> Bool {
  kept = kept_between(first, second)
  @may_move(boundaries.scores, second, -kept)
    and boundaries.scores.joins_no_worse(first, 0, second, -kept)
    and boundaries.cuts.joins_cleanly(first, 0, second, -kept)
}

spec fn Sequences.may_move<T: Equal>(self, scores: Scores, change: Change, shift: Int) -> Bool {
  @can_slide(change, shift) and not scores.spares(change)
}

// Whether the change that spans two others, once each is moved by its shift, has no end that scores
// less than the lowest that they had.
spec fn Scores.joins_no_worse(
  self,
  first: Change,
  first_shift: Int,
  second: Change,
  second_shift: Int,
) -> Bool {
  floor = min(@lowest_end(first), @lowest_end(second))
  side_reaches(@before, first.start.before + first_shift, second.end.before + second_shift, floor)
    and side_reaches(
      @after,
      first.start.after + first_shift,
      second.end.after + second_shift,
      floor,
    )
}

// Whether the change that spans two others, once each is moved by its shift, is clean if both were.
spec fn Cuts.joins_cleanly(
  self,
  first: Change,
  first_shift: Int,
  second: Change,
  second_shift: Int,
) -> Bool {
  if @is_clean_at(first, 0) and @is_clean_at(second, 0) {
    @allow_at(first.start, first_shift) and @allow_at(second.end, second_shift)
  }
}

spec fn Scores.lowest_end(self, change: Change) -> Int {
  min(
    side_lowest(@before, change.start.before, change.end.before),
    side_lowest(@after, change.start.after, change.end.after),
  )
}

// A side with no items has no ends, so it gives the highest score that there is.
spec fn side_lowest(scores: [Score], start: Int, end: Int) -> Int {
  if 0 <= start < end < scores.size { min(scores[start], scores[end]) } else { (1 << 31) - 1 }
}

// Whether both ends of what a change removes, and both ends of what it adds, score at least
// `floor`.
spec fn Scores.ends_reach(self, change: Change, floor: Int) -> Bool {
  side_reaches(@before, change.start.before, change.end.before, floor)
    and side_reaches(@after, change.start.after, change.end.after, floor)
}

spec fn side_reaches(scores: [Score], start: Int, end: Int, floor: Int) -> Bool {
  if 0 <= start < end < scores.size { scores[start] >= floor and scores[end] >= floor }
}

// Whether the match between two neighbors has an awkward end, has at most `limit` items, and is no
// longer than the longer side of each of them, and neither of them is spared.
spec fn Scores.may_swallow(self, first: Change, second: Change, limit: Int) -> Bool {
  kept = kept_between(first, second)
  not (@is_natural_at(first.end) and @is_natural_at(second.start))
    and kept <= limit
    and (first.has_side_of(kept) and not @spares(first))
    and (second.has_side_of(kept) and not @spares(second))
}

spec fn kept_between(first: Change, second: Change) -> Int {
  second.start.before - first.end.before
}

spec fn Change.has_side_of(self, size: Int) -> Bool {
  @start.before + size <= @end.before or @start.after + size <= @end.after
}

// Whether a change is an insertion or a removal whose ends are both natural.
spec fn Scores.spares(self, change: Change) -> Bool {
  Change { start, end } = change
  if start.before == end.before {
    is_natural(@after, start.after) and is_natural(@after, end.after)
  } else {
    start.after == end.after
      and is_natural(@before, start.before)
      and is_natural(@before, end.before)
  }
}

spec fn Scores.are_all_natural(self) -> Bool {
  (every score in @before { score > 0 }) and (every score in @after { score > 0 })
}

spec fn Scores.is_natural_at(self, at: Position) -> Bool {
  is_natural(@before, at.before) and is_natural(@after, at.after)
}

spec fn is_natural(scores: [Score], at: Int) -> Bool { 0 <= at < scores.size and scores[at] > 0 }
