// Reads scripts in the forms that other sources give, and lays one out for showing.

part of readable

// One step of a script that walks through both sequences, with the number of items that it covers.
pub type Edit = keep(Size) | remove(Size) | add(Size)

// A run of items that a script treats alike.
pub type Piece<T> = kept([T]) | removed([T]) | added([T])

// Turns steps into a script, with one change for each step that removes or adds. It fails unless
// the steps cover all of both sequences, and turn `before` into `after`.
pub fn from_edits<T: Equal>(before: [T], after: [T], edits: [Edit]) -> List<Change>
    fails InvalidScript {
  spec given = Sequences { before, after }

  claim succeeds == given.are_correct_steps(edits)
  claim if succeeds {
    given.is_correct(result) and has_change_per_step(result, edits)
  }

  claim never panics
  claim terminates

  sequences = Sequences { before, after }
  var script = List<Change>(), start = origin
  for index, step in edits {
    invariant start.is_reached_by(edits[..index]) and has_change_per_step(script, edits[..index])
    invariant start.before - reached_by(script, script.size).before
      == start.after - reached_by(script, script.size).after
      >= 0
    invariant given.is_correct_to(script, start) == given.keeps_equal_items(edits[..index])

    if step.before_count() > before.size - start.before
        or step.after_count() > after.size - start.after {
      fail :wrong_length(start)
    }

    end = start.past(step)
    prove if step is :keep(count) {
      given.keeps_equal_items(edits[..index + 1])
        == (given.keeps_equal_items(edits[..index])
          and given.agree(start.before, start.after, count))
    }

    prove if step is :keep(count) {
      given.is_correct_to(script, end)
        == (given.is_correct_to(script, start) and given.agree(start.before, start.after, count))
    }

    if step is not :keep(_) { script.push(Change { start, end }) }
    start = end
  }

  if start != sequences.end() { fail :wrong_length(start) }
  sequences.validate(script)
  script
}

// Turns the result of `diff.items` into a script, with one change for each item that differs.
pub fn from_diff(items: [diff.ItemChange]) -> List<Change> {
  claim has_change_per_step(result, steps_of(items))

  // If the diff is a true account of two sequences, the script turns the first into the second.
  claim every given: Sequences<Int> {
    if given.are_correct_steps(steps_of(items)) { given.is_correct(result) }
  }

  claim never panics
  claim terminates

  var script = List<Change>(), start = origin
  for index, item in items {
    invariant start.is_reached_by(steps_of(items)[..index])
    invariant has_change_per_step(script, steps_of(items)[..index])
    invariant every given: Sequences<Int> {
      if given.are_correct_steps(steps_of(items)) { given.is_correct_to(script, start) }
    }

    end = start.past(match item {
      :same(_, _) => :keep(1)
      :removed(_) => :remove(1)
      :added(_) => :add(1)
    })

    if item is not :same(_, _) { script.push(Change { start, end }) }
    start = end
  }

  script
}

fn Position.past(self, step: Edit) -> Position {
  Position { before: @before + step.before_count(), after: @after + step.after_count() }
}

fn Edit.before_count(self) -> Size {
  if self is :keep(count) | :remove(count) { count } else { 0 }
}

fn Edit.after_count(self) -> Size {
  if self is :keep(count) | :add(count) { count } else { 0 }
}

// Cuts both sequences into the runs that a script keeps, removes and adds, in reading order. No run
// is empty. It fails if `script` doesn't turn `before` into `after`.
pub fn pieces<T: Equal>(before: [T], after: [T], script: [Change]) -> List<Piece<T>>
    fails InvalidScript {
  from before, after
  spec given = Sequences { before, after }

  claim succeeds == given.is_correct(script)
  claim if succeeds {
    result == given.runs_of(script) + given.kept_run(script, script.size, before.size)
  }

  // A reader who skips what's added sees the first sequence, and one who skips what's removed sees
  // the second.
  claim if succeeds {
    shown_before(result) == before and shown_after(result) == after
  }

  claim if succeeds {
    every piece in result { piece.items().size > 0 }
  }

  claim never panics
  claim terminates

  Sequences { before, after }.validate(script)

  var runs = List<Piece<T>>(), done = 0
  for index, change in script {
    invariant done == reached_by(script, index).before
    invariant runs == given.runs_of(script[..index])
    invariant shown_before(runs) == before[..done]
    invariant shown_after(runs) == after[..reached_by(script, index).after]
    invariant every piece in runs { piece.items().size > 0 }

    Change { start, end } = change
    if done < start.before { runs.push(:kept(before[done..start.before])) }
    if start.before < end.before { runs.push(:removed(before[start.before..end.before])) }
    if start.after < end.after { runs.push(:added(after[start.after..end.after])) }
    done = end.before
  }

  if done < before.size { runs.push(:kept(before[done..])) }
  runs
}
