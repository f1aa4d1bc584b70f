// Turns neighboring changes into one.

part of readable

// Joins changes that have nothing between them.
fn Sequences.join_touching<T: Equal>(self, script: [Change]) -> List<Change> {
  proved require @is_correct(script)
  claim @is_correct(result)

  var merged = List<Change>()
  for index, change in script {
    invariant @is_correct_to(merged, match_start(script, index))

    if change.start == change.end { continue }

    var current = change
    while merged.last() is some(previous) and previous.end == current.start {
      invariant @is_correct_to(merged, current.start)
      invariant current.start.is_at_most(current.end) and @is_match(current.end, change.end)

      current = Change { start: previous.start, end: current.end }
      _ = merged.pop()
    }

    merged.push(current)
  }

  merged
}
