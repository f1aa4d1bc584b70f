// Turns neighboring changes into one.

part of readable

// Which neighbors a pass merges.
// - `:touching` have nothing between them.
// - `:reachable` would touch if one of them slid.
// - `:around_stray` are separated by a coincidental match, of at most that many items.
type Neighbors = touching | reachable | around_stray(Size)

// Merges all neighbors of one kind, and drops the changes that do nothing.
fn Sequences.merge_all<T: Equal>(
  self,
  scores: Scores,
  script: [Change],
  kind: Neighbors,
) -> List<Change> {
  proved require @is_correct(script) and @is_covered_by(scores)
  claim @is_correct(result)
  claim only_grew(script, result, scores.merge_cost(kind))
  claim (result.size >= script.size) == @has_none_to_merge(scores, script, script.size, kind)

  var done = List<Change>()
  for index, change in script {
    invariant @is_correct_to(done, match_start(script, index))
    invariant only_grew(script[..index], done, scores.merge_cost(kind))
    invariant if done.size == index { done == script[..index] }

    // The script is copied as it is, up to the first change that can be dropped or merged.
    invariant (done.size == index) == @has_none_to_merge(scores, script, index, kind)

    if change.start == change.end { continue }

    // A merged change may qualify where its parts didn't, so it's tried against the earlier ones.
    var current = change
    spec earlier = done
    while done.last() is some(previous) and @merge(scores, previous, current, kind) is some(both) {
      // Together, `done` and `current` do the work of every change so far.
      invariant @is_correct_to(done, current.start)
      invariant current.start.is_at_most(current.end) and @is_match(current.end, change.end)
      invariant if done.size == earlier.size {
        done == earlier and current == change
      } else {
        @may_merge(scores, earlier[earlier.size - 1], change, kind)
      }

      invariant only_grew(earlier + [change], done + [current], scores.merge_cost(kind))

      current = both
      _ = done.pop()
    }

    done.push(current)
  }

  done
}

// Returns one change that does the work of two, if they're neighbors of the given kind.
fn Sequences.merge<T: Equal>(
  self,
  scores: Scores,
  first: Change,
  second: Change,
  kind: Neighbors,
) -> Change? {
  proved require @are_neighbors(first, second) and @is_covered_by(scores)
  claim (result is not none) == @may_merge(scores, first, second, kind)
  claim if result is some(both) {
    @fits(both, first.start, second.end)
      and 0
        <= both.edited_items() - first.edited_items() - second.edited_items()
        <= scores.merge_cost(kind)
  }

  match kind {
    :touching => if first.end == second.start { first.through(second) } else { none }
    :reachable => @join_by_sliding(scores, first, second)
    :around_stray(limit) => if scores.is_stray_between(first, second, limit) {
      first.through(second)
    } else {
      none
    }
  }
}

// Whether the match between two changes looks like a coincidence, and not like something that the
// author meant to keep.
fn Scores.is_stray_between(self, first: Change, second: Change, limit: Size) -> Bool {
  gap = second.start.before - first.end.before
  is_tiny = gap <= limit and gap <= first.longer_side() and gap <= second.longer_side()
  is_natural = is_natural_span(@before, first.end.before, second.start.before)
    and is_natural_span(@after, first.end.after, second.start.after)

  is_tiny and not is_natural and not @is_whole_block(first) and not @is_whole_block(second)
}

fn Change.longer_side(self) -> Int { max(@removed_count(), @added_count()) }

// Tries sliding the first change forward, and then the second one back.
fn Sequences.join_by_sliding<T: Equal>(
  self,
  scores: Scores,
  first: Change,
  second: Change,
) -> Change? {
  proved require @are_neighbors(first, second) and @is_covered_by(scores)
  claim (result is not none) == @may_join(scores, first, second)
  claim if result is some(both) { @fits(both, first.start, second.end) }

  // If either could move, it's the second that stays.
  claim if @may_move(scores, first, kept_between(first, second)) {
    result is some(both) and both.end == second.end
  }

  gap = second.start.before - first.end.before
  if not scores.is_whole_block(first) and @room_ahead(first, second.start) == gap {
    first.moved(gap).through(second)
  } else if not scores.is_whole_block(second) and @room_behind(second, first.end) == gap {
    first.through(second.moved(-gap))
  } else {
    none
  }
}

fn Change.through(self, last: Change) -> Change { Change { start: @start, end: last.end } }

spec fn Sequences.are_neighbors<T: Equal>(self, first: Change, second: Change) -> Bool {
  @contains(first) and @is_match(first.end, second.start) and @contains(second)
}

spec fn Sequences.may_merge<T: Equal>(
  self,
  scores: Scores,
  first: Change,
  second: Change,
  kind: Neighbors,
) -> Bool {
  match kind {
    :touching => first.end == second.start
    :reachable => @may_join(scores, first, second)
    :around_stray(limit) => scores.may_swallow(first, second, limit)
  }
}

// Whether a pass has nothing to drop or merge among the first `count` changes.
spec fn Sequences.has_none_to_merge<T: Equal>(
  self,
  scores: Scores,
  script: [Change],
  count: Int,
  kind: Neighbors,
) -> Bool {
  every i in 0..count {
    script[i].start != script[i].end
      and (i == 0 or not @may_merge(scores, script[i - 1], script[i], kind))
  }
}
