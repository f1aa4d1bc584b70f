// Widens changes until the cut rule allows their cuts.

part of readable

// Has each change take in kept items, up to the nearest places where both sequences may be cut.
// Changes that meet become one. None looks past its neighbors, so a long word with many changes in
// it is crossed only once.
fn Sequences.widened<T: Equal>(self, cuts: Cuts, script: [Change]) -> List<Change> {
  proved require @is_correct(script) and @is_cut_by(cuts)
  claim @is_correct(result) and cuts.are_clean(result)
  claim result.size <= script.size and edited_items(result) >= edited_items(script)

  var done = List<Change>()
  for index, change in script {
    invariant done.size <= index and edited_items(done) >= edited_items(script[..index])
    invariant @is_correct_to(done, @match_end(script, index))

    // Only the last finish may be one that isn't allowed, and then it has met the next change.
    invariant every i, each in done {
      cuts.allow_at(each.start, 0)
        and (cuts.allow_at(each.end, 0)
          or (i + 1 == done.size and each.end == @match_end(script, index)))
    }

    floor = match_start(done, done.size)
    ceiling = @match_end(script, index + 1)
    wide = Change {
      start: cuts.nearest_behind(change.start, floor),
      end: cuts.nearest_ahead(change.end, ceiling),
    }

    if done.last() is some(previous) and previous.end == wide.start {
      done[done.size - 1] = previous.through(wide)
    } else {
      done.push(wide)
    }
  }

  done
}

// The last place from `floor` to `at` where both sequences may be cut, or else `floor`.
fn Cuts.nearest_behind(self, at: Position, floor: Position) -> Position {
  proved require @span(floor, at)
  claim @span(floor, result) and @span(result, at) and (result == floor or @allow_at(result, 0))
  claim every back in 0..at.before - result.before { not @allow_at(at, -back) }

  var taken = 0
  while taken < at.before - floor.before and not @allow(at.moved(-taken)) { taken += 1 }
  at.moved(-taken)
}

// The first place from `at` to `ceiling` where both sequences may be cut, or else `ceiling`.
fn Cuts.nearest_ahead(self, at: Position, ceiling: Position) -> Position {
  proved require @span(at, ceiling)
  claim @span(at, result) and @span(result, ceiling) and (result == ceiling or @allow_at(result, 0))
  claim every on in 0..result.before - at.before { not @allow_at(at, on) }

  var taken = 0
  while taken < ceiling.before - at.before and not @allow(at.moved(taken)) { taken += 1 }
  at.moved(taken)
}

// Whether `end` is as far past `start` in one sequence as in the other, and is within both.
spec fn Cuts.span(self, start: Position, end: Position) -> Bool {
  start.before <= end.before < @before.size
    and end.after < @after.size
    and end.before - start.before == end.after - start.after
}
