// Keeps track of where in a draft there may be something left to do.

part of readable

// The places that each pass has yet to look at. It would find nothing to do at any other, and to
// look again would take quadratic time where each improvement makes room for just one more.
data Due { touch: Set<Int>, slide: Set<Int>, join: Set<Int>, swallow: Set<Int> }

fn Due.everywhere(count: Size) -> Due {
  claim every place in 0..count { result.has_for_all(place) }

  places = Set.of(List.filled_by(count, place => Int(place)))
  Due { touch: places, slide: places, join: places, swallow: places }
}

fn Due.take_disturbed(edit self, edit draft: Draft) {
  claim draft.disturbed.is_empty()
    and draft.changes == old draft.changes
    and draft.links == old draft.links
  claim every place in old draft.disturbed { draft.site(place) is none or @has_for_all(place) }
  claim @includes(old self)

  for index, place in draft.disturbed {
    invariant every seen in draft.disturbed[..index] {
      draft.site(seen) is none or @has_for_all(seen)
    }

    if draft.site(place) is none { continue }

    @touch.add(place)
    @slide.add(place)
    @join.add(place)
    @swallow.add(place)
  }

  draft.disturbed.clear()
}

// Empties a set, and returns its places in order.
fn drain(edit places: Set<Int>) -> List<Int> {
  claim every place: Int {
    if (old places).has(place) { result.has(place) }
  }

  replace(edit places, Set()).keys().sorted()
}
