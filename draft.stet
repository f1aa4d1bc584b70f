// A script while it's being tidied. One change can be moved, or merged with its neighbor, in a time
// that doesn't depend on how many others there are.

part of readable

// Each change has a place, which is its index in `changes`. Of two that are merged, the later place
// gets the result and the earlier is left vacant, which an empty change marks. `disturbed` lists
// the places whose change or whose neighbors have been edited, and may list some that have no
// change. `swallowed` is a record for budgets, which no pass reads.
type Draft {
  changes: List<Change>,
  links: List<Link>,
  disturbed: List<Int> = [],
  swallowed: List<Swallow> = [],
}
  claim is_linked(@changes, @links)

// The nearest places that aren't vacant. They're -1 and the number of places if there are none.
data Link { previous: Int, next: Int }

// A change and its neighbors, which is all that decides whether it can be improved.
data Site { earlier: Change?, change: Change, later: Change? }

const vacant = Change { start: origin, end: origin }

fn Change.is_empty(self) -> Bool { @start == @end }

fn Draft.new(take changes: List<Change>) -> Draft {
  proved require every change in changes { not change.is_empty() }

  links = List.filled_by(changes.size, place => Link { previous: place - 1, next: place + 1 })
  Draft { changes, links }
}

fn Draft.site(self, place: Int) -> Site? {
  change = try @changes.get(place)
  if change.is_empty() { return none }

  Link { previous, next } = @links[place]
  Site { earlier: @changes.get(previous), change, later: @changes.get(next) }
}

// The earliest that a change could start, and the latest that it could end.
fn Site.floor(self) -> Position { @earlier?.end else origin }
fn Site.ceiling(self, end: Position) -> Position { @later?.start else end }

fn Draft.put(edit self, place: Int, change: Change) {
  proved require @site(place) is not none and not change.is_empty()

  @changes[place] = change
  @disturbed.extend([@links[place].previous, place, @links[place].next])
}

// Replaces the change at `place`, and the one before it, with `both`.
fn Draft.put_merged(edit self, place: Int, both: Change) {
  proved require @site(place)?.earlier is not none and not both.is_empty()

  earlier = @links[place].previous
  previous = @links[earlier].previous
  @changes[earlier] = vacant
  @links[place].previous = previous
  if previous >= 0 { @links[previous].next = place }
  @put(place, both)
}

fn Draft.script(self) -> List<Change> { @changes.filter(change => not change.is_empty()) }

spec fn is_linked(changes: [Change], links: [Link]) -> Bool {
  links.size == changes.size and every place, link in links {
    if is_taken(changes, place) {
      -1 <= link.previous < place < link.next <= links.size
        and (link.previous == -1 or is_taken(changes, link.previous))
        and (link.next == links.size or is_taken(changes, link.next))
        and every other in link.previous + 1..link.next {
          other == place or not is_taken(changes, other)
        }
    }
  }
}

spec fn is_taken(changes: [Change], place: Int) -> Bool {
  0 <= place < changes.size and changes[place].start != changes[place].end
}
