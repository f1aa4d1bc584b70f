import diff
import readable { Edit, Position }
import ./marks

fn marked(before: Str, after: Str, edits: [Edit]) -> Text {
  example = marks.Example { before: before.char_list(), after: after.char_list() }
  example.marked(readable.from_edits(example.before, example.after, edits))
}

test "steps become changes, in the order that they came" {
  expect marked("", "", []) == ""
  expect marked("cat", "coot", [:keep(1), :add(2), :keep(0), :remove(1), :keep(1)]) == "c<oo>[a]t"
}

test "steps that stop short or run over are refused" {
  expect marked("cat", "cat", [:keep(2)]) fails :wrong_length(Position { before: 2, after: 2 })

  count = each(3, 1 << 56)
  step = each(Edit.keep(count), Edit.remove(count), Edit.add(count))
  expect marked("cat", "cat", [:keep(1), step]) fails :wrong_length(Position {
    before: 1,
    after: 1,
  })
}

test "steps that keep items which differ are refused" {
  expect marked("cat", "cut", [:keep(3)]) fails :mismatch(_)
}

test "a diff becomes one change for each item that differs" {
  example = marks.Example { before: "cart".char_list(), after: "coots".char_list() }
  script = readable.from_diff(diff.items(example.before, example.after))
  expect example.marked(script) == "c[a][r]<o><o>t<s>"
}

test "pieces come in reading order, with what's removed before what's added" {
  example = marks.parse("<oh >a [red]<blue> hat[s]!")
  shown = readable.pieces(example.before, example.after, example.script).map(piece => match piece {
    :kept(chars) => "={marks.text_of(chars)}"
    :removed(chars) => "-{marks.text_of(chars)}"
    :added(chars) => "+{marks.text_of(chars)}"
  })

  expect shown == ["+oh ", "=a ", "-red", "+blue", "= hat", "-s", "=!"]
}

test "an incorrect script has no pieces" {
  expect readable.pieces("cat".bytes, "cut".bytes, []) fails :mismatch(_)
}

type Letter = a | b | c

test "the pieces of a tidied diff spell out both sequences" (
  before: List<Letter>,
  after: List<Letter>,
) {
  script = readable.from_diff(diff.items(before, after))
  tidied = readable.tidy(before, after, script, (_, _) => 0)

  var first = List<Letter>(), second = List<Letter>()
  for piece in readable.pieces(before, after, tidied.script) {
    expect piece is not :kept([]) | :removed([]) | :added([])
    if piece is :kept(items) | :removed(items) { first.extend(items) }
    if piece is :kept(items) | :added(items) { second.extend(items) }
  }

  expect first == before and second == after
}
