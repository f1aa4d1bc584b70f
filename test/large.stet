// Tidies long scripts in the shapes that would make a careless pass take quadratic time.

import readable { Edit }
import readable/indented
import readable/prose

const count = 200_000

// Far more than any of these takes, and far less than quadratic work would.
const time_limit = 60s

type Problem = too_slow | wrong_change_count(Size) | wrong_shown_size(Size)

fn check(
  name: Str,
  expected_changes: Size,
  work: fn() -> readable.Tidied fails readable.InvalidScript,
) {
  start = Clock.monotonic()
  tidied = work()
  elapsed = Clock.monotonic() - start
  Console.print("{name}: {elapsed}")
  if tidied.script.size != expected_changes { fail Problem.wrong_change_count(tidied.script.size) }
  if elapsed > time_limit { fail Problem.too_slow }
}

fn check_prose(name: Str, old_text: Str, new_text: Str, edits: [Edit], expected_changes: Size) {
  before = old_text.char_list()
  after = new_text.char_list()
  script = readable.from_edits(before, after, edits)
  check(name, expected_changes, () => readable.tidy(before, after, script, prose.by_char))

  shown = readable.pieces(before, after, script)
    .sum(piece => if piece is :kept(chars) | :added(chars) { chars.size } else { 0 })
  if shown != after.size { fail Problem.wrong_shown_size(shown) }
}

// Replaces the first Char of each of many copies of `text`, and keeps the words whole.
fn check_words(name: Str, text: Str, replacement: Char, expected_changes: Size) {
  size = text.char_count()
  before = many(text).char_list()
  after = List.filled_by(before.size, at => if at % size == 0 { replacement } else { before[at] })
  script = readable.from_edits(before, after, repeated([:remove(1), :add(1), :keep(size - 1)]))
  check(
    name,
    expected_changes,
    () => readable.tidy(before, after, script, prose.by_char, cut_rule: prose.whole_words_by_char),
  )
}

// Every sentence has two changes, with a match between them that costs 2 to swallow.
fn check_budget(name: Str, budget: Size, expected_changes: Size) {
  before = many("A quick fox. ").char_list()
  after = many("A tired fox. ").char_list()
  steps = repeated([:keep(2), :remove(2), :add(1), :keep(1), :remove(2), :add(3), :keep(6)])
  script = readable.from_edits(before, after, steps)
  check(
    name,
    expected_changes,
    () => readable.tidy(before, after, script, prose.by_char, budget: budget),
  )
}

fn many(text: Str) -> Text { text.repeat(count) }

fn repeated(edits: [Edit]) -> List<Edit> {
  List.filled_by(count * edits.size, i => edits[i % edits.size])
}

fn main() {
  check_prose(
    "separate sentences",
    many("We left. Go on. "),
    many("We ate. We left. Go on. "),
    repeated([:keep(3), :add(8), :keep(13)]),
    count,
  )
  check_prose("one letter", many("aaaa"), many("aaaaa"), repeated([:add(1), :keep(4)]), 1)
  check_prose(
    "one word",
    many("ha ha "),
    many("ha ha ha "),
    repeated([:keep(1), :add(3), :keep(5)]),
    1,
  )
  check_prose("stray letters", many("ax"), many("bx"), repeated([:remove(1), :add(1), :keep(1)]), 1)
  check_prose(
    "scattered early",
    many("a"),
    many("ba") + many("a"),
    repeated([:add(1), :keep(1)]) + [Edit.add(count)],
    1,
  )
  check_prose(
    "scattered late",
    many("a"),
    many("a") + many("ab"),
    [Edit.add(count)] + repeated([:keep(1), :add(1)]),
    1,
  )

  check_words("many words", "store and go. ", 'S', count)
  check_words("one long word", "abcdefghij", 'x', 1)
  check_words("one long amount", "125,000,", '7', 1)
  check_words("one long Chinese word", "她去了商店买面包", '他', 1)

  check_budget("no budget to spend", 0, 2 * count)
  check_budget("a budget for half", count, 2 * count - (count / 2 - 1))
  check_budget("a budget for all", 2 * count, count)

  before = List<Str>.filled(3 * count, "")
  after = List<Str>.filled(2 * count, "")
  script = readable.from_edits(before, after, repeated([:keep(2), :remove(1)]))

  // Both edges of the text score best, so the removals gather at each.
  check("blank lines", 2, () => readable.tidy(before, after, script, indented.by_line))
  check("earliest is best", 1, () => readable.tidy(before, after, script, (_, at) => i32(-at)))

  old_tokens = List<Str>.filled(6 * count, "ab")
  new_tokens = List<Str>.filled_by(6 * count, at => if at % 6 == 0 { "x" } else { "ab" })
  replacing = readable.from_edits(old_tokens, new_tokens, repeated([:remove(1), :add(1), :keep(5)]))
  check(
    "one long word of tokens",
    1,
    () => readable.tidy(
      old_tokens,
      new_tokens,
      replacing,
      prose.by_token,
      cut_rule: prose.whole_words_by_token,
    ),
  )
}
