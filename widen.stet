// Widens changes until the cut rule allows their cuts.

part of readable

// Has each change take in kept items, up to the nearest places where both sequences may be cut.
// Changes that meet become one. None looks past its neighbors, so a long word with many changes in
// it is crossed only once.
fn Sequences.widened<T: Equal>(self, cuts: Cuts, script: [Change]) -> List<Change> {
  var done = List<Change>()
  for index, change in script {
    floor = match_start(done, done.size)
    ceiling = script.get(index + 1)?.start else @end()
    wide = Change {
      start: cuts.nearest_behind(change.start, floor),
      end: cuts.nearest_ahead(change.end, ceiling),
    }

    if done.last() is some(previous) and previous.end == wide.start {
      done[done.size - 1] = previous.through(wide)
    } else {
      done.push(wide)
    }
  }

  done
}

// The last place from `floor` to `at` where both sequences may be cut, or else `floor`.
fn Cuts.nearest_behind(self, at: Position, floor: Position) -> Position {
  var taken = 0
  while taken < at.before - floor.before and not @allow(at.moved(-taken)) { taken += 1 }
  at.moved(-taken)
}

// The first place from `at` to `ceiling` where both sequences may be cut, or else `ceiling`.
fn Cuts.nearest_ahead(self, at: Position, ceiling: Position) -> Position {
  var taken = 0
  while taken < ceiling.before - at.before and not @allow(at.moved(taken)) { taken += 1 }
  at.moved(taken)
}
