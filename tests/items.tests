// Tidying items that aren't text, and README.md's own score and cut rule.
import readable
import ./marks { flat }

type Word { text: Text }

Word is Equal {
  fn equals(self, other: Word) -> Bool { @text.equals_no_case_ascii(other.text) }
}

fn words_of(text: Str) -> List<Word> { text.words().map(word => Word { text: word }) }

fn text_of(words: [Word]) -> Text { words.map(word => word.text).join(" ") }

test "with an == that ignores case, a change slides, and kept runs come from the first sequence" {
  (before, after) = (words_of("The Cat sat"), words_of("the cat CAT sat"))
  script = readable.from_edits(before, after, [:keep(1), :add(1), :keep(2)])
  tidied = readable.tidy(before, after, script, flat)

  // These are compared as text, since two words that differ in case are equal.
  shown = readable.pieces(before, after, tidied.script).map(piece => match piece {
    :kept(words) => "={text_of(words)}"
    :removed(words) => "-{text_of(words)}"
    :added(words) => "+{text_of(words)}"
  })

  expect shown == ["=The Cat", "+CAT", "=sat"] and tidied.growth == 0
}

test "README.md's score has a change start just after a 0" {
  before: List<Int> = [5, 0, 1, 2, 0]
  after: List<Int> = [5, 0, 1, 3, 0, 1, 2, 0]
  script = readable.from_edits(before, after, [:keep(3), :add(3), :keep(2)])
  tidied = readable.tidy(before, after, script, (items, at) => if at == 0 or items[at - 1] == 0 {
    1
  } else {
    0
  })

  expect tidied.script == readable.from_edits(before, after, [:keep(2), :add(3), :keep(3)])
  expect tidied.growth == 0
}

test "README.md's cut rule keeps pairs together" {
  before: List<Int> = [1, 2, 3, 4, 5, 6]
  after: List<Int> = [1, 2, 3, 9, 5, 6]
  script = readable.from_edits(before, after, [:keep(3), :remove(1), :add(1), :keep(2)])
  tidied = readable.tidy(before, after, script, flat, cut_rule: (_, at) => at % 2 == 0)
  expect readable.pieces(before, after, tidied.script)
    == [:kept([1, 2]), :removed([3, 4]), :added([3, 9]), :kept([5, 6])]
  expect tidied.growth == 2
}
