// Turns neighboring changes into one.

part of readable

// The passes that merge neighbors.
// - `:touch` merges those that have nothing between them.
// - `:join` merges those that would touch if one of them slid, and would then have no worse an end,
//   and be clean if both were.
// - `:swallow` merges those that are separated by a coincidental match that's in scope.
type MergePass = touch | join | swallow(Scope)

// Only a match of at most `limit` items may be swallowed, and only if it ends no later than `until`
// in the first sequence.
data Scope { limit: Size, until: Size }

fn Sequences.everywhere(self, limit: Size) -> Scope { Scope { limit, until: @before.size } }

// Drops the changes that do nothing, and merges those that touch. A diff has a change for each
// item, so this leaves far fewer to keep track of.
fn Sequences.compacted<T: Equal>(self, script: [Change]) -> List<Change> {
  proved require @is_correct(script)
  claim @is_correct(result) and only_grew(script, result, 0)
  claim every change in result { not change.is_empty() }
  claim if are_apart(script) { result == script }
  claim every cuts: Cuts { cuts.stay_clean(script, result) }

  var done = List<Change>()
  for index, change in script {
    invariant @is_correct_to(done, match_start(script, index))
      and only_grew(script[..index], done, 0)
    invariant every kept in done { not kept.is_empty() }
    invariant if are_apart(script) { done == script[..index] }
    invariant every cuts: Cuts { cuts.stay_clean(script, done) }

    if change.is_empty() { continue }

    if done.last() is some(previous) and previous.end == change.start {
      done[done.size - 1] = previous.through(change)
    } else {
      done.push(change)
    }
  }

  done
}

// Merges the change at each of `places` with the one before it, wherever `pass` may.
fn Sequences.merge_all<T: Equal>(
  self,
  boundaries: Boundaries,
  edit draft: Draft,
  places: [Int],
  pass: MergePass,
) {
  proved require @is_sound(draft) and draft.disturbed.is_empty() and @is_covered_by(boundaries)
  claim @is_sound(draft) and draft.follows(old draft)
  claim only_grew(old draft.changes, draft.changes, boundaries.scores.merge_cost(pass))
  claim boundaries.cuts.stay_clean(old draft.changes, draft.changes)
  claim draft.disturbed.is_empty() or live_count(draft.changes) < live_count(old draft.changes)
  claim every place in places {
    draft.disturbed.has(place) or @is_apart_at(boundaries, draft, place, pass)
  }

  claim draft.disturbed.is_empty()
    or any place in 0..draft.changes.size { not @is_apart_at(boundaries, old draft, place, pass) }

  // A merged change may qualify where its parts didn't, so it's tried again with both neighbors.
  var pending = places.reversed()
  while pending.pop() is some(place) {
    invariant @is_sound(draft) and draft.follows(old draft)
    invariant only_grew(old draft.changes, draft.changes, boundaries.scores.merge_cost(pass))
    invariant boundaries.cuts.stay_clean(old draft.changes, draft.changes)
    invariant draft.disturbed.is_empty()
      or live_count(draft.changes) < live_count(old draft.changes)
    invariant every seen in places {
      pending.has(seen) or draft.disturbed.has(seen) or @is_apart_at(boundaries, draft, seen, pass)
    }

    invariant draft.disturbed.is_empty()
      or any seen in 0..draft.changes.size { not @is_apart_at(boundaries, old draft, seen, pass) }
    decreases (live_count(draft.changes), pending.size)

    site = draft.site(place) else continue
    earlier = site.earlier else continue
    both = @merge(boundaries, earlier, site.change, pass) else continue

    // Swallowing is all that a budget pays for, so it's all that's recorded for one.
    if pass is :swallow(_) { draft.swallowed.push(swallow_between(earlier, site.change)) }

    draft.put_merged(place, both)
    pending.extend([draft.links[place].next, place])
  }
}

// Returns one change that does the work of two, if `pass` may merge them.
fn Sequences.merge<T: Equal>(
  self,
  boundaries: Boundaries,
  first: Change,
  second: Change,
  pass: MergePass,
) -> Change? {
  proved require @are_neighbors(first, second) and @is_covered_by(boundaries)
  claim (result is not none) == @may_merge(boundaries, first, second, pass)
  claim if result is some(both) {
    @fits(both, first.start, second.end)
      and 0
        <= both.edited_items() - first.edited_items() - second.edited_items()
        <= boundaries.scores.merge_cost(pass)
  }

  // Only a swallow can give a reader a worse cut than the two changes already had.
  claim if result is some(both) and pass is not :swallow(_) {
    every floor: Int {
      if boundaries.scores.ends_reach(first, floor)
          and boundaries.scores.ends_reach(second, floor) {
        boundaries.scores.ends_reach(both, floor)
      }
    }
  }

  // No merge of clean changes leaves a cut that the rule forbids.
  claim if result is some(both)
      and boundaries.cuts.is_clean_at(first, 0)
      and boundaries.cuts.is_clean_at(second, 0) {
    boundaries.cuts.is_clean_at(both, 0)
  }

  match pass {
    :touch => if first.end == second.start { first.through(second) } else { none }
    :join => @join_by_sliding(boundaries, first, second)
    :swallow(scope) => if boundaries.scores.is_stray_between(first, second, scope) {
      first.through(second)
    } else {
      none
    }
  }
}

// Whether the match between two changes looks like a coincidence, and not like something that the
// author meant to keep.
fn Scores.is_stray_between(self, first: Change, second: Change, scope: Scope) -> Bool {
  if second.start.before > scope.until { return false }

  gap = second.start.before - first.end.before
  is_tiny = gap <= scope.limit and gap <= first.longer_side() and gap <= second.longer_side()
  is_natural = is_natural_span(@before, first.end.before, second.start.before)
    and is_natural_span(@after, first.end.after, second.start.after)

  is_tiny and not is_natural and not @is_whole_block(first) and not @is_whole_block(second)
}

fn Change.longer_side(self) -> Int { max(@removed_count(), @added_count()) }

// Tries sliding the first change forward, and then the second one back.
fn Sequences.join_by_sliding<T: Equal>(
  self,
  boundaries: Boundaries,
  first: Change,
  second: Change,
) -> Change? {
  proved require @are_neighbors(first, second) and @is_covered_by(boundaries)
  claim (result is not none) == @may_join(boundaries, first, second)
  claim if result is some(both) { @fits(both, first.start, second.end) }

  // If either may move, it's the second that stays.
  claim if result is some(both) {
    if @may_move_first(boundaries, first, second) {
      both.end == second.end
    } else {
      both.start == first.start
    }
  }

  gap = second.start.before - first.end.before
  worst = min(boundaries.scores.worst_end(first), boundaries.scores.worst_end(second))
  were_clean = boundaries.cuts.is_clean(first) and boundaries.cuts.is_clean(second)

  // The scores are asked before the room is measured, since a refused join would otherwise cross a
  // long match each time that it's tried.
  ahead = first.moved(gap).through(second)
  if not boundaries.scores.is_whole_block(first)
      and boundaries.scores.worst_end(ahead) >= worst
      and (boundaries.cuts.is_clean(ahead) or not were_clean)
      and @room_ahead(first, second.start) == gap {
    return ahead
  }

  behind = first.through(second.moved(-gap))
  if not boundaries.scores.is_whole_block(second)
      and boundaries.scores.worst_end(behind) >= worst
      and (boundaries.cuts.is_clean(behind) or not were_clean)
      and @room_behind(second, first.end) == gap {
    return behind
  }

  none
}

fn Change.through(self, last: Change) -> Change { Change { start: @start, end: last.end } }

spec fn Sequences.are_neighbors<T: Equal>(self, first: Change, second: Change) -> Bool {
  @contains(first) and @is_match(first.end, second.start) and @contains(second)
}

spec fn Sequences.may_merge<T: Equal>(
  self,
  boundaries: Boundaries,
  first: Change,
  second: Change,
  pass: MergePass,
) -> Bool {
  match pass {
    :touch => first.end == second.start
    :join => @may_join(boundaries, first, second)
    :swallow(scope) => second.start.before <= scope.until
      and boundaries.scores.may_swallow(first, second, scope.limit)
  }
}
