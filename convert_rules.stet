// The terms in which the claims of convert.stet are stated. As in rules.stet, they call no code.

part of readable

// Whether some steps cover all of both sequences, and turn the first into the second.
spec fn Sequences.are_correct_steps<T: Equal>(self, steps: [Edit]) -> Bool {
  covered_before(steps) == @before.size
    and covered_after(steps) == @after.size
    and @keeps_equal_items(steps)
}

spec fn Sequences.keeps_equal_items<T: Equal>(self, steps: [Edit]) -> Bool {
  every i, step in steps {
    if step is :keep(count) {
      @agree(covered_before(steps[..i]), covered_after(steps[..i]), count)
    }
  }
}

spec fn Sequences.agree<T: Equal>(self, in_before: Int, in_after: Int, count: Int) -> Bool {
  0 <= in_before <= in_before + count <= @before.size
    and 0 <= in_after <= in_after + count <= @after.size
    and every i in in_before..in_before + count { @before[i] == @after[i - in_before + in_after] }
}

// Whether a script is just the steps that remove or add, in order, each where it comes.
spec fn has_change_per_step(script: [Change], steps: [Edit]) -> Bool {
  script.size == change_count(steps) and every i, step in steps {
    if step is not :keep(_) {
      script.get(change_count(steps[..i])) is some(change)
        and change.start.is_reached_by(steps[..i])
        and change.end.is_reached_by(steps[..i + 1])
    }
  }
}

spec fn change_count(steps: [Edit]) -> Int { steps.count(step => step is not :keep(_)) }

spec fn Position.is_reached_by(self, steps: [Edit]) -> Bool {
  @before == covered_before(steps) and @after == covered_after(steps)
}

spec fn covered_before(steps: [Edit]) -> Int {
  steps.sum(step => match step {
    :keep(count) | :remove(count) => count
    :add(_) => 0
  })
}

spec fn covered_after(steps: [Edit]) -> Int {
  steps.sum(step => match step {
    :keep(count) | :add(count) => count
    :remove(_) => 0
  })
}

spec fn steps_of(items: [diff.ItemChange]) -> [Edit] {
  items.map(item => match item {
    :same(_, _) => Edit.keep(1)
    :removed(_) => Edit.remove(1)
    :added(_) => Edit.add(1)
  })
}
