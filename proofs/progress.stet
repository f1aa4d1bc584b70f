// The terms in which tidying is proved to finish, and never to shorten a script.

part of readable

// Each pass either leaves fewer changes, or moves some to positions that they prefer.
spec fn Scores.is_progress(self, script: [Change], next: [Change]) -> Bool {
  next.size < script.size
    or (next.size == script.size and @total_slack(next) < @total_slack(script))
}

spec fn Scores.total_slack(self, script: [Change]) -> Int {
  claim result >= 0

  script.sum(change => @slack(change))
}

// How far a change is from the highest score and the last position that the types allow. One point
// of score outweighs any distance, so this falls whenever a change slides.
spec fn Scores.slack(self, change: Change) -> Int {
  claim result >= 0

  ((1 << 33) - @total_at(change, 0)) * (1 << 57) + (1 << 56) - change.start.before
}

spec fn only_grew(was: Int, now: Int, may_grow: Bool) -> Bool {
  if may_grow { now >= was } else { now == was }
}

spec fn Neighbors.may_grow(self) -> Bool { self is :around_stray(limit) and limit > 0 }
