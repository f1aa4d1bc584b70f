// The terms in which a draft is proved, one place at a time, to end as a correct and tidy script.

part of readable

// Whether a draft is a correct script. Its last place is never vacant.
spec fn Sequences.is_sound<T: Equal>(self, draft: Draft) -> Bool {
  (if draft.changes.is_empty() {
    @is_correct([])
  } else {
    is_taken(draft.changes, draft.changes.size - 1)
  })
    and every place in 0..draft.changes.size {
      if draft.site(place) is some(site) { @fits(site.change, site.floor(), site.ceiling(@end())) }
    }
}

// Whether a draft differs from an earlier one only where it's disturbed.
spec fn Draft.follows(self, earlier: Draft) -> Bool {
  @changes.size == earlier.changes.size
    and (if @disturbed.is_empty() { self == earlier })
    and every place in 0..@changes.size {
      @disturbed.has(place) or @site(place) is none or @site(place) == earlier.site(place)
    }
}

spec fn Sequences.is_best_at<T: Equal>(
  self,
  boundaries: Boundaries,
  draft: Draft,
  place: Int,
) -> Bool {
  if draft.site(place) is some(site) {
    @is_best_between(boundaries, site.change, site.floor().before, site.ceiling(@end()).before)
  }
}

spec fn Sequences.is_best_between<T: Equal>(
  self,
  boundaries: Boundaries,
  change: Change,
  floor: Int,
  ceiling: Int,
) -> Bool {
  every shift in floor - change.start.before..=ceiling - change.end.before {
    if @can_slide(change, shift) { boundaries.prefers(change, 0, shift) }
  }
}

spec fn Sequences.is_apart_at<T: Equal>(
  self,
  boundaries: Boundaries,
  draft: Draft,
  place: Int,
  pass: MergePass,
) -> Bool {
  if draft.site(place) is some(site) and site.earlier is some(earlier) {
    not @may_merge(boundaries, earlier, site.change, pass)
  }
}

// Like `is_tidy`, but a match that's out of scope may be left.
spec fn Sequences.is_tidy_in<T: Equal>(
  self,
  boundaries: Boundaries,
  script: [Change],
  scope: Scope,
) -> Bool {
  are_apart(script)
    and @are_best_placed(boundaries, script)
    and (every i in 1..script.size { not @may_join(boundaries, script[i - 1], script[i]) })
    and every i in 1..script.size {
      script[i].start.before > scope.until
        or not boundaries.scores.may_swallow(script[i - 1], script[i], scope.limit)
    }
}

// Whether no pass has anything to do.
spec fn Sequences.is_finished<T: Equal>(
  self,
  boundaries: Boundaries,
  draft: Draft,
  scope: Scope,
) -> Bool {
  every place in 0..draft.changes.size {
    @is_apart_at(boundaries, draft, place, :touch)
      and @is_best_at(boundaries, draft, place)
      and @is_apart_at(boundaries, draft, place, :join)
      and @is_apart_at(boundaries, draft, place, :swallow(scope))
  }
}

// Whether each place where a pass has something to do is disturbed, or is due for that pass.
spec fn Sequences.is_tracked<T: Equal>(
  self,
  boundaries: Boundaries,
  draft: Draft,
  due: Due,
  scope: Scope,
) -> Bool {
  every place in 0..draft.changes.size {
    draft.disturbed.has(place)
      or ((due.touch.has(place) or @is_apart_at(boundaries, draft, place, :touch))
        and (due.slide.has(place) or @is_best_at(boundaries, draft, place))
        and (due.join.has(place) or @is_apart_at(boundaries, draft, place, :join))
        and (due.swallow.has(place) or @is_apart_at(boundaries, draft, place, :swallow(scope))))
  }
}

spec fn Due.has_for_all(self, place: Int) -> Bool {
  @touch.has(place) and @slide.has(place) and @join.has(place) and @swallow.has(place)
}

spec fn Due.includes(self, other: Due) -> Bool {
  @touch.has_all(other.touch)
    and @slide.has_all(other.slide)
    and @join.has_all(other.join)
    and @swallow.has_all(other.swallow)
}

proof fn finished_is_tidy<T: Equal>(
  sequences: Sequences<T>,
  boundaries: Boundaries,
  draft: Draft,
  scope: Scope,
) {
  require sequences.is_sound(draft) and sequences.is_finished(boundaries, draft, scope)
  claim sequences.is_correct(draft.script())
    and sequences.is_tidy_in(boundaries, draft.script(), scope)

  spec places = taken_places(draft.changes, draft.changes.size)
  spec script = draft.script()
  prove every i, place in places {
    draft.links[place].previous == (if i == 0 { -1 } else { places[i - 1] })
      and draft.links[place].next
        == (if i + 1 == places.size { draft.changes.size } else { places[i + 1] })
  }

  prove every i, change in script {
    draft.site(places[i]) == Site { earlier: script.get(i - 1), change, later: script.get(i + 1) }
  }

  prove sequences.is_correct(script)
  prove are_apart(script)
  prove sequences.are_best_placed(boundaries, script)
}

// The places before `end` that aren't vacant, in order.
spec fn taken_places(changes: [Change], end: Int) -> [Int] {
  require 0 <= end <= changes.size
  claim every place in result { place < end and is_taken(changes, place) }
  claim every i in 1..result.size {
    result[i - 1] < result[i] and are_vacant(changes, result[i - 1] + 1, result[i])
  }

  claim are_vacant(changes, 0, result.first() else end)
    and are_vacant(changes, (result.last() else -1) + 1, end)
  claim result.map(place => changes[place])
    == changes[..end].filter(change => not change.is_empty())

  if end == 0 { return [] }
  taken_places(changes, end - 1) + if is_taken(changes, end - 1) { [end - 1] } else { [] }
}

spec fn are_vacant(changes: [Change], start: Int, end: Int) -> Bool {
  every place in start..end { not is_taken(changes, place) }
}
