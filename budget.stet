// Keeps swallowing within a caller's budget.

part of readable

// The most that swallowing may add to a script in all, at 2 for each swallowed item.
pub type Budget = Int where it >= 0

// Like `settle_and_widen`, but it leaves matches unswallowed if they'd cost more than `budget`.
fn Sequences.tidy_within<T: Equal>(
  self,
  scores: Scores,
  script: [Change],
  swallow_up_to: Size,
  budget: Budget,
) -> List<Change> {
  // A match that alone costs more than the budget is passed over.
  limit = min(swallow_up_to, budget / 2)
  full = @settle_and_widen(scores, script, limit)
  if full.spent <= budget { return full.script }

  // Widening is free, and may take in some of those matches, so what's left may fit after all.
  plain = @settle_and_widen(scores, script, 0).script
  @spend(scores, plain, limit, budget)
}

// Swallows every match of a clean script if the budget covers that, and otherwise none. If it left
// only what the budget covers, tidying again would swallow that too.
fn Sequences.spend<T: Equal>(
  self,
  scores: Scores,
  script: [Change],
  limit: Size,
  budget: Budget,
) -> List<Change> {
  full = @settle(scores, script, limit)
  if @growth(script, full) <= budget { full } else { script }
}
