// Tidies an edit script for people to read. It slides changes to natural boundaries, joins
// neighbors, and swallows coincidental matches. Given a cut rule, it also widens changes that cut
// where they may not. The modules prose and indented have scores for it.
//
//     script = readable.from_diff(diff.items(before, after))
//     tidied = readable.tidy(before, after, script, prose.by_char)
//     for piece in readable.pieces(before, after, tidied.script) { draw(piece) }

pub module

part script
part boundaries
part scores
part cuts
part draft
part due
part slide
part merge
part widen
part budget
part convert
part rules
part convert_rules
part proofs/progress
part proofs/sites
part proofs/spending

import diff

// `growth` is how many more items the tidied script removes and adds than the given one did.
pub data Tidied { script: List<Change>, growth: Int }

// Returns a script that makes the same edit as `script`, and is easier to read. It fails if
// `script` doesn't turn `before` into `after`.
//
// `score(items, at)` rates the boundary just before `items[at]`. It's called once for each boundary
// of each sequence, from 0 to `items.size`. `swallow_up_to` is the number of items in the longest
// match that may be swallowed, so with 0 nothing is.
//
// `cut_rule(items, at)` says whether a change may start or finish just before `items[at]`. It's
// called once for each boundary between two items, since the ends of a sequence may always be cut.
// A change that can't slide to where the rule allows it is widened, whatever `swallow_up_to` is.
//
// `budget` is the most that swallowing may add to the growth in all. Widening isn't counted against
// it. If it doesn't cover every match, earlier ones come first, and some or all of it may go
// unspent.
pub fn tidy<T: Equal>(
  before: [T],
  after: [T],
  script: [Change],
  score: fn([T], Size) -> Score,
  swallow_up_to: Size = 3,
  cut_rule: fn([T], Size) -> Bool = anywhere,
  budget: Budget? = none,
) -> Tidied fails InvalidScript {
  spec given = Sequences { before, after }
  spec rated = given.boundaries(score, cut_rule)
  spec was_clean = rated.cuts.are_clean(script)

  claim succeeds == given.is_correct(script)
  claim if succeeds { given.is_correct(result.script) }
  claim if succeeds and budget is none { given.is_tidy(rated, result.script, swallow_up_to) }

  // A budget holds back nothing but swallowing.
  claim if succeeds { given.is_tidy(rated, result.script, 0) }
  claim if succeeds { rated.cuts.are_clean(result.script) }
  claim if succeeds and was_clean and given.is_tidy(rated, script, swallow_up_to) {
    result.script == script
  }

  // A budget may leave matches, but never so that a second call would swallow them.
  claim if succeeds and budget is some(most) {
    given.is_at_rest(rated, result.script, swallow_up_to, most)
  }

  claim if succeeds
      and was_clean
      and budget is some(most)
      and given.is_at_rest(rated, script, swallow_up_to, most) {
    result.script == script
  }

  claim if was_clean { Sequences.widened never called }
  claim if succeeds {
    result.growth == edited_items(result.script) - edited_items(script)
  }

  // A reader is never shown more changes. Unless one has to be widened, each that's saved costs at
  // most one tiny match.
  claim if succeeds { result.script.size <= script.size and result.growth >= 0 }
  claim if succeeds and was_clean {
    result.growth <= 2 * swallow_up_to * (script.size - result.script.size)
  }

  claim if succeeds and was_clean and rated.scores.are_all_natural() { result.growth == 0 }

  // Only widening can take the growth past the budget.
  claim if succeeds and was_clean and budget is some(most) { result.growth <= most }
  claim if succeeds and budget is some(most) {
    given.swallowing_cost(rated, script, result.script, swallow_up_to, most) <= most
  }

  claim terminates

  sequences = Sequences { before, after }
  sequences.validate(script)

  boundaries = sequences.boundaries(score, cut_rule)
  tidied = if budget is some(most) {
    sequences.tidy_within(boundaries, script, swallow_up_to, most)
  } else {
    sequences.settle_and_widen(boundaries, script, swallow_up_to).script
  }

  Tidied { script: tidied, growth: sequences.growth(script, tidied) }
}

// A tidy script, and how much of its growth came from swallowing.
data Outcome { script: List<Change>, spent: Int }

fn Sequences.settle_and_widen<T: Equal>(
  self,
  boundaries: Boundaries,
  script: [Change],
  swallow_up_to: Size,
) -> Outcome {
  proved require @is_correct(script) and @is_covered_by(boundaries)
  claim @is_tidied_from(boundaries, script, result.script, swallow_up_to)
  claim @is_tidy(boundaries, result.script, swallow_up_to)
  claim result.spent
    == edited_items(result.script)
      - edited_items(script)
      - @widening_cost(boundaries, script, swallow_up_to)
  claim 0 <= result.spent <= 2 * swallow_up_to * (script.size - result.script.size)
  claim if boundaries.cuts.are_clean(script) { Sequences.widened never called }
  claim if boundaries.cuts.are_clean(script) {
    result.script == @settle(boundaries, script, @everywhere(swallow_up_to)).script
      and result.spent == edited_items(result.script) - edited_items(script)
  }

  claim terminates

  scope = @everywhere(swallow_up_to)
  settled = @settle(boundaries, script, scope).script
  spent = @growth(script, settled)
  if settled.all(change => boundaries.cuts.is_clean(change)) {
    return Outcome { script: settled, spent }
  }

  // Once is enough, since settling keeps clean changes clean.
  wide = @widened(boundaries.cuts, settled)
  resettled = @settle(boundaries, wide, scope).script
  Outcome { script: resettled, spent: spent + @growth(wide, resettled) }
}

// `swallowed` is only for budgets, as `Swallow` says.
data Settled { script: List<Change>, swallowed: List<Swallow> }

// Improves a script until that changes nothing, since one improvement can make room for another.
fn Sequences.settle<T: Equal>(
  self,
  boundaries: Boundaries,
  script: [Change],
  scope: Scope,
) -> Settled {
  proved require @is_correct(script) and @is_covered_by(boundaries)
  claim @is_correct(result.script) and @is_tidy_in(boundaries, result.script, scope)
  claim if @is_tidy_in(boundaries, script, scope) { result.script == script }
  claim boundaries.cuts.stay_clean(script, result.script)
  claim result.script.size <= script.size
    and 0
      <= edited_items(result.script) - edited_items(script)
      <= boundaries.scores.swallow_cost(scope.limit) * (script.size - result.script.size)
  claim terminates

  var draft = Draft(@compacted(script))
  var due = Due.everywhere(draft.changes.size)
  spec first = draft
  prove if @is_tidy_in(boundaries, script, scope) { @is_finished(boundaries, first, scope) }

  while @improve(boundaries, edit draft, edit due, scope) {
    // This is why the passes can skip places, and still leave nothing to do.
    invariant @is_tracked(boundaries, draft, due, scope)
    invariant if @is_finished(boundaries, first, scope) { draft == first }
    invariant boundaries.cuts.stay_clean(script, draft.changes)
    decreases (live_count(draft.changes), boundaries.total_slack(draft.changes))

    due.take_disturbed(edit draft)
  }

  proof finished_is_tidy(self, boundaries, draft, scope)
  proof growth_by_size(script, draft, boundaries.scores.swallow_cost(scope.limit))

  // A tidy script was never edited, so it has no vacant place to leave out.
  prove if @is_tidy_in(boundaries, script, scope) { draft.changes == script }
  prove if are_apart(draft.changes) { draft.script() == draft.changes } by {
    filter_all(draft.changes, change => not change.is_empty())
  }

  Settled { script: draft.script(), swallowed: draft.swallowed }
}

// Runs the passes until one changes the draft, and returns false if none does. Widening isn't among
// them, since `settle_and_widen` does that once for the whole script.
fn Sequences.improve<T: Equal>(
  self,
  boundaries: Boundaries,
  edit draft: Draft,
  edit due: Due,
  scope: Scope,
) -> Bool {
  proved require @is_sound(draft) and draft.disturbed.is_empty() and @is_covered_by(boundaries)
  proved require @is_tracked(boundaries, draft, due, scope)
  claim @is_sound(draft) and @is_tracked(boundaries, draft, due, scope)
  claim only_grew(old draft.changes, draft.changes, boundaries.scores.swallow_cost(scope.limit))
  claim boundaries.cuts.stay_clean(old draft.changes, draft.changes)
  claim if result {
    boundaries.is_progress(old draft.changes, draft.changes)
  } else {
    draft == old draft
  }

  claim result != @is_finished(boundaries, old draft, scope)

  @merge_all(boundaries, edit draft, drain(edit due.touch), :touch)
  if not draft.disturbed.is_empty() { return true }

  @slide_all(boundaries, edit draft, drain(edit due.slide))
  if not draft.disturbed.is_empty() { return true }

  @merge_all(boundaries, edit draft, drain(edit due.join), :join)
  if not draft.disturbed.is_empty() { return true }

  // Swallowing makes the script longer, so it waits until the passes that cost nothing are done.
  @merge_all(boundaries, edit draft, drain(edit due.swallow), :swallow(scope))
  not draft.disturbed.is_empty()
}
