// The terms in which tidying is proved to keep to a budget, and to change nothing a second time.

part of readable

// What's true of a tidied script whatever the budget, as `tidy` claims it.
spec fn Sequences.is_tidied_from<T: Equal>(
  self,
  boundaries: Boundaries,
  script: [Change],
  next: [Change],
  limit: Size,
) -> Bool {
  was_clean = boundaries.cuts.are_clean(script)
  growth = edited_items(next) - edited_items(script)
  @is_correct(next)
    and @is_tidy(boundaries, next, 0)
    and boundaries.cuts.are_clean(next)
    and next.size <= script.size
    and growth >= 0
    and (if was_clean {
      growth <= boundaries.scores.swallow_cost(limit) * (script.size - next.size)
    })
    and (if was_clean and @is_tidy(boundaries, script, limit) { next == script })
}

// The longest match that may be swallowed under a budget. Each of its items costs 2, so a longer
// one would cost more than the whole budget.
spec fn affordable_limit(swallow_up_to: Size, budget: Budget) -> Size {
  min(swallow_up_to, budget / 2)
}

// What widening adds to a script, once it's been settled with that limit on swallowing.
spec fn Sequences.widening_cost<T: Equal>(
  self,
  boundaries: Boundaries,
  script: [Change],
  limit: Size,
) -> Int {
  require @is_correct(script) and @is_covered_by(boundaries)

  // `settled` is always correct, but the prover only knows that of a call that's known to return.
  settled = @settle(boundaries, script, @everywhere(limit)).script
  if not @is_correct(settled) or boundaries.cuts.are_clean(settled) { return 0 }
  edited_items(@widened(boundaries.cuts, settled)) - edited_items(settled)
}

// All that `next` adds to a script, but for what widening did. If swallowing everything would cost
// more than the budget, widening comes before any of it.
spec fn Sequences.swallowing_cost<T: Equal>(
  self,
  boundaries: Boundaries,
  script: [Change],
  next: [Change],
  swallow_up_to: Size,
  budget: Budget,
) -> Int {
  require @is_correct(script) and @is_covered_by(boundaries)

  limit = affordable_limit(swallow_up_to, budget)
  first_limit: Size = if @settle_and_widen(boundaries, script, limit).spent <= budget {
    limit
  } else {
    0
  }

  edited_items(next) - edited_items(script) - @widening_cost(boundaries, script, first_limit)
}

// Whether there's nothing to slide or join, and `spend` proposes nothing that would be accepted.
spec fn Sequences.is_at_rest<T: Equal>(
  self,
  boundaries: Boundaries,
  script: [Change],
  swallow_up_to: Size,
  budget: Budget,
) -> Bool {
  require @is_correct(script) and @is_covered_by(boundaries)

  limit = affordable_limit(swallow_up_to, budget)
  if @is_tidy(boundaries, script, limit) { return true }
  if @is_tidy(boundaries, script, 0)
      and @spend(boundaries, script, limit, budget) returns proposed {
    if proposed == script { return true }
    if @spend(boundaries, proposed, limit, budget) returns next { return next != proposed }
  }

  false
}
