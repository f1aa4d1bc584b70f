// Keeps swallowing within a caller's budget.

part of readable

// The most that swallowing may add to a script in all, at 2 for each swallowed item.
pub type Budget = Int where it >= 0

// A match that was swallowed: how many items it had, and where it ended in the first sequence. Only
// a budget needs these, to choose where to stop when it can't cover them all.
data Swallow { size: Size, end: Size }

fn swallow_between(first: Change, second: Change) -> Swallow {
  Swallow { size: second.start.before - first.end.before, end: second.start.before }
}

// Like `settle_and_widen`, but it leaves matches unswallowed if they'd cost more than `budget`.
fn Sequences.tidy_within<T: Equal>(
  self,
  boundaries: Boundaries,
  script: [Change],
  swallow_up_to: Size,
  budget: Budget,
) -> List<Change> {
  proved require @is_correct(script) and @is_covered_by(boundaries)
  claim @is_tidied_from(boundaries, script, result, swallow_up_to)
  claim @swallowing_cost(boundaries, script, result, swallow_up_to, budget) <= budget

  // These two are why tidying again changes nothing.
  claim @is_at_rest(boundaries, result, swallow_up_to, budget)
  claim if boundaries.cuts.are_clean(script)
      and @is_at_rest(boundaries, script, swallow_up_to, budget) {
    result == script
  }

  claim terminates

  // Each swallowed item costs 2, and a match that alone costs more than the budget is passed over.
  limit = min(swallow_up_to, budget / 2)
  full = @settle_and_widen(boundaries, script, limit)
  if full.spent <= budget { return full.script }

  // Widening is free, and may take in some of those matches, so what's left may fit after all.
  plain = @settle_and_widen(boundaries, script, 0).script
  proposed = @spend(boundaries, plain, limit, budget)
  prove edited_items(plain) == edited_items(script) + @widening_cost(boundaries, script, 0)
  prove if boundaries.cuts.are_clean(script) and @is_tidy(boundaries, script, 0) { plain == script }

  // Tidying again has to change nothing. `spend` nearly always sees to that by itself.
  if proposed == plain or @spend(boundaries, proposed, limit, budget) == proposed {
    proposed
  } else {
    plain
  }
}

// Swallows every match of a clean script if the budget covers that, and otherwise some of the
// first.
fn Sequences.spend<T: Equal>(
  self,
  boundaries: Boundaries,
  script: [Change],
  limit: Size,
  budget: Budget,
) -> List<Change> {
  proved require @is_correct(script) and @is_covered_by(boundaries)
  spec unlimited = @settle(boundaries, script, @everywhere(limit)).script
  claim @is_correct(result)
  claim if @is_tidy(boundaries, script, limit) { result == script }
  claim if boundaries.cuts.are_clean(script) and @is_tidy(boundaries, script, 0) {
    @is_tidied_from(boundaries, script, result, limit)
  }

  claim edited_items(result) - edited_items(script) <= budget
  claim if edited_items(unlimited) - edited_items(script) <= budget { result == unlimited }
  claim terminates

  full = @settle(boundaries, script, @everywhere(limit))
  cost = @growth(script, full.script)
  if cost <= budget { return full.script }

  // To spend all that it can would leave a second call to spend more. So the items to swallow are
  // counted off from the end, in lots that are just too many for the budget, and only the odd ones
  // at the start are swallowed. A second call finds the same lots, and no odd match to swallow.
  lot = budget / 2 + 1
  until = stopping_place(full.swallowed, (cost / 2) % lot)
  partial = @settle(boundaries, script, Scope { limit, until }).script

  // The matches that are left can change how the rest slides and joins, and so what it costs.
  if @growth(script, partial) <= budget { partial } else { script }
}

// Where the earliest matches end that have at most `items` items between them.
fn stopping_place(swallowed: [Swallow], items: Size) -> Size {
  var left = items, until: Size = 0
  for swallow in swallowed.sorted_by(swallow => swallow.end) {
    if swallow.size > left { break }

    left -= swallow.size
    until = swallow.end
  }

  until
}
