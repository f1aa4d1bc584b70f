// The terms in which tidying is proved to finish, and to lengthen a script only by swallowing.

part of readable

// Each pass either leaves fewer changes, or moves some to positions that they prefer.
spec fn Boundaries.is_progress(self, script: [Change], next: [Change]) -> Bool {
  live_count(next) < live_count(script)
    or (live_count(next) == live_count(script) and @total_slack(next) < @total_slack(script))
}

spec fn Boundaries.total_slack(self, script: [Change]) -> Int {
  claim result >= 0

  script.sum(change => @slack(change))
}

// How far a change is from being clean, with the highest score and the last position that the types
// allow. Being clean outweighs any score, and one point of score outweighs any distance, so this
// falls whenever a change slides.
spec fn Boundaries.slack(self, change: Change) -> Int {
  claim result >= 0

  unclean = if @cuts.is_clean_at(change, 0) { 0 } else { 1 << 35 }
  (unclean + (1 << 33) - @scores.total_at(change, 0)) * (1 << 57) + (1 << 56) - change.start.before
}

// Whether `next` has no more changes than `script`, and is longer by at most `cost` for each one
// that's gone. Empty changes don't count.
spec fn only_grew(script: [Change], next: [Change], cost: Int) -> Bool {
  live_count(next) <= live_count(script)
    and 0
      <= edited_items(next) - edited_items(script)
      <= cost * (live_count(script) - live_count(next))
}

spec fn Cuts.stay_clean(self, script: [Change], next: [Change]) -> Bool {
  if @are_clean(script) { @are_clean(next) }
}

spec fn live_count(script: [Change]) -> Int { script.count(change => change.start != change.end) }

// The most that one merge can add to a script.
spec fn Scores.merge_cost(self, pass: MergePass) -> Int {
  if pass is :swallow(scope) { @swallow_cost(scope.limit) } else { 0 }
}

spec fn Scores.swallow_cost(self, limit: Int) -> Int {
  if @are_all_natural() { 0 } else { 2 * limit }
}

// A draft's script has no empty changes, so its size is what counts.
proof fn growth_by_size(script: [Change], draft: Draft, cost: Int) {
  require cost >= 0 and only_grew(script, draft.changes, cost)
  claim draft.script().size <= script.size
    and 0
      <= edited_items(draft.script()) - edited_items(script)
      <= cost * (script.size - draft.script().size)

  prove draft.script().size == live_count(draft.changes) and live_count(script) <= script.size
  prove edited_items(draft.script()) == edited_items(draft.changes)
}
