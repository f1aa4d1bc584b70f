// Turns neighboring changes into one.

part of readable

// Which neighbors a pass merges.
// - `:touching` have nothing between them.
// - `:reachable` would touch if one of them slid.
type Neighbors = touching | reachable

// Merges all neighbors of one kind, and drops the changes that do nothing.
fn Sequences.merge_all<T: Equal>(
  self,
  scores: Scores,
  script: [Change],
  kind: Neighbors,
) -> List<Change> {
  proved require @is_correct(script)
  claim @is_correct(result)

  var done = List<Change>()
  for index, change in script {
    invariant @is_correct_to(done, match_start(script, index))

    if change.start == change.end { continue }

    // A merged change may qualify where its parts didn't, so it's tried against the earlier ones.
    var current = change
    while done.last() is some(previous) and @merge(scores, previous, current, kind) is some(both) {
      invariant @is_correct_to(done, current.start)
      invariant current.start.is_at_most(current.end) and @is_match(current.end, change.end)

      current = both
      _ = done.pop()
    }

    done.push(current)
  }

  done
}

// Returns one change that does the work of two, if they're neighbors of the given kind.
fn Sequences.merge<T: Equal>(
  self,
  scores: Scores,
  first: Change,
  second: Change,
  kind: Neighbors,
) -> Change? {
  proved require @are_neighbors(first, second)
  claim if result is some(both) { @fits(both, first.start, second.end) }

  match kind {
    :touching => if first.end == second.start { first.through(second) } else { none }
    :reachable => @join_by_sliding(scores, first, second)
  }
}

// Tries sliding the first change forward, and then the second one back.
fn Sequences.join_by_sliding<T: Equal>(
  self,
  scores: Scores,
  first: Change,
  second: Change,
) -> Change? {
  proved require @are_neighbors(first, second)
  claim if result is some(both) { @fits(both, first.start, second.end) }

  gap = second.start.before - first.end.before
  if not scores.is_whole_block(first) and @room_ahead(first, second.start) == gap {
    first.moved(gap).through(second)
  } else if not scores.is_whole_block(second) and @room_behind(second, first.end) == gap {
    first.through(second.moved(-gap))
  } else {
    none
  }
}

fn Change.through(self, last: Change) -> Change { Change { start: @start, end: last.end } }

spec fn Sequences.are_neighbors<T: Equal>(self, first: Change, second: Change) -> Bool {
  first.start.is_at_most(first.end)
    and @is_match(first.end, second.start)
    and second.start.is_at_most(second.end)
    and second.end.is_at_most(@end())
}
