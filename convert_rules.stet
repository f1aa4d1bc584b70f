// The terms in which the claims of convert.stet are stated. As in rules.stet, they call no code.

part of readable

// Whether some steps cover all of both sequences, and turn the first into the second.
spec fn Sequences.are_correct_steps<T: Equal>(self, steps: [Edit]) -> Bool {
  covered_before(steps) == @before.size
    and covered_after(steps) == @after.size
    and @keeps_equal_items(steps)
}

spec fn Sequences.keeps_equal_items<T: Equal>(self, steps: [Edit]) -> Bool {
  every i, step in steps {
    if step is :keep(count) {
      @agree(covered_before(steps[..i]), covered_after(steps[..i]), count)
    }
  }
}

spec fn Sequences.agree<T: Equal>(self, in_before: Int, in_after: Int, count: Int) -> Bool {
  0 <= in_before <= in_before + count <= @before.size
    and 0 <= in_after <= in_after + count <= @after.size
    and every i in in_before..in_before + count { @before[i] == @after[i - in_before + in_after] }
}

// Whether a script is just the steps that remove or add, in order, each where it comes.
spec fn has_change_per_step(script: [Change], steps: [Edit]) -> Bool {
  script.size == change_count(steps) and every i, step in steps {
    if step is not :keep(_) {
      script.get(change_count(steps[..i])) is some(change)
        and change.start.is_reached_by(steps[..i])
        and change.end.is_reached_by(steps[..i + 1])
    }
  }
}

spec fn change_count(steps: [Edit]) -> Int { steps.count(step => step is not :keep(_)) }

spec fn Position.is_reached_by(self, steps: [Edit]) -> Bool {
  @before == covered_before(steps) and @after == covered_after(steps)
}

spec fn covered_before(steps: [Edit]) -> Int {
  steps.sum(step => match step {
    :keep(count) | :remove(count) => count
    :add(_) => 0
  })
}

spec fn covered_after(steps: [Edit]) -> Int {
  steps.sum(step => match step {
    :keep(count) | :add(count) => count
    :remove(_) => 0
  })
}

spec fn steps_of(items: [diff.ItemChange]) -> [Edit] {
  items.map(item => match item {
    :same(_, _) => Edit.keep(1)
    :removed(_) => Edit.remove(1)
    :added(_) => Edit.add(1)
  })
}

// For each change, what's kept just before it, then what it removes, and then what it adds.
spec fn Sequences.runs_of<T: Equal>(self, script: [Change]) -> [Piece<T>] {
  Change { start, end } = script.last() else return []
  @runs_of(script[..script.size - 1])
    + @kept_run(script, script.size - 1, start.before)
    + (if start.before < end.before <= @before.size {
      [Piece.removed(@before[start.before..end.before])]
    } else {
      []
    })
    + (if start.after < end.after <= @after.size {
      [Piece.added(@after[start.after..end.after])]
    } else {
      []
    })
}

spec fn Sequences.kept_run<T: Equal>(self, script: [Change], index: Int, end: Int) -> [Piece<T>] {
  start = reached_by(script, index).before
  if start < end <= @before.size { [Piece.kept(@before[start..end])] } else { [] }
}

spec fn shown_before<T: Equal>(pieces: [Piece<T>]) -> [T] {
  pieces.flat_map(piece => if piece is :added(_) { [] } else { piece.items() })
}

spec fn shown_after<T: Equal>(pieces: [Piece<T>]) -> [T] {
  pieces.flat_map(piece => if piece is :removed(_) { [] } else { piece.items() })
}

spec fn Piece.items(self) -> [T] {
  match self {
    :kept(items) | :removed(items) | :added(items) => items
  }
}
