// Texts are written as rows, with " / " between them. A row that starts with + is added, and one
// that starts with - is removed.
import random
import ./readable { Change, Position, Score }

// ---- The notation, and the checks that the tests share ----

fn rows_of(text: Str) -> List<Str> { text.split_text(" / ").list() }

// Indents a line by `margin`, unless it's empty.
fn with_margin(line: Str, margin: Str) -> Text {
  if line.is_empty() { "" } else { "{margin}{line}" }
}

// Scores the boundary that has " | " in place of " / ", with every line `depth` columns deeper.
fn score_at_bar(text: Str, depth: Size = 0) -> Score {
  (above, _) = text.cut_text(" | ")
  lines = rows_of(text.replace(" | ", " / ")).map(row => with_margin(row, " ".repeat(depth)))
  by_line(lines.map(line => line[..]), rows_of(above).size)
}

// Two texts, and a script that has a change for each row that's added or removed.
data Example { before: List<Str> = [], after: List<Str> = [], script: List<Change> = [] }

fn parse(text: Str) -> Example {
  var example = Example {}
  for row in rows_of(text) {
    (is_added, is_removed) = (row.starts_with("+"), row.starts_with("-"))
    line = if is_added or is_removed { row[1..] } else { row }
    start = Position { before: example.before.size, after: example.after.size }
    if not is_added { example.before.push(line) }
    if not is_removed { example.after.push(line) }
    end = Position { before: example.before.size, after: example.after.size }
    if is_added or is_removed { example.script.push(Change { start, end }) }
  }

  example
}

fn Example.marked(self, script: [Change]) -> Text {
  rows = readable.pieces(@before, @after, script).flat_map(piece => match piece {
    :kept(lines) => lines.map(line => "{line}")
    :removed(lines) => lines.map(line => "-{line}")
    :added(lines) => lines.map(line => "+{line}")
  })

  rows.join(" / ")
}

fn tidied(text: Str) -> Text {
  example = parse(text)
  example.marked(readable.tidy(example.before, example.after, example.script, by_line).script)
}

// Puts `mark` on `count` of the lines, from `start` on.
fn with_marks(lines: [Text], mark: Str, start: Size, count: Size) -> Text {
  List
    .filled_by(lines.size, i => "{if start <= i < start + count { mark } else { "" }}{lines[i]}")
    .join(" / ")
}

const all_margins: List<Text> = ["", "    ", "\t\t", " ".repeat(200)]

// Checks that the added rows come out as the one change, wherever a source had slid it. That goes
// for the removal that undoes it too, and with each of the margins.
fn expect_shown_whole(text: Str, margins: [Text] = all_margins) {
  rows = rows_of(text)
  right = rows.find_where(row => row.starts_with("+")) else panic("a row is new")
  count = rows.count(row => row.starts_with("+"))
  for margin in margins {
    lines = rows.map(row => with_margin(row.trim_prefix("+"), margin))
    kept = lines[..right] + lines[right + count..]
    for start in 0..=kept.size {
      if lines[..start] + lines[start + count..] != kept { continue }

      for mark in ["+", "-"] {
        expect tidied(with_marks(lines, mark, start, count))
          == with_marks(lines, mark, right, count)
      }
    }
  }
}

// Checks that a new block keeps its own `line`, though the block above ends with the same one. It's
// tried on very many lines, so it has fewer margins.
fn expect_closing_line(line: Str) {
  expect_shown_whole("a /   1 / {line} / +b / +  1 / +{line} / c", margins: ["", "\t"])
}

// Checks that a line closes nothing, and so scores as any other statement does.
fn expect_plain_statement(line: Str) {
  expect boundary("a()", line) == :between_siblings
  for at in 0..=4 {
    expect by_line(rows_of("if a then /   x / {line} / stop"), at)
      == by_line(rows_of("if a then /   x / y = 1 / stop"), at)
  }
}

fn pick(choices: [Text], edit rng: random.Rng) -> Text { choices[rng.below(choices.size)] }

// ---- How boundaries are classed and scored ----

test boundary {
  "    pass", "def b():"   => :after_block
  "}\r\n", "next()\r\n"    => :after_block
  "  end", "end"           => :between_closers
  "a()", "end = 5"         => :between_siblings
  "  \ta()", "        b()" => :between_siblings
  "if a:", "\tb()"         => :after_header
  "  <p>Hi</p>", "</div>"  => :before_closer
  "  a()", "else:"         => :before_branch
}

test indentation {
  "a b"        => 0
  "   a"       => 3
  "\ta"        => 8
  "       \ta" => 8
  "\t \t a"    => 17
}

// One boundary of each kind, from the best to the worst. The first four are beside a blank line.
const best_first: List<Text> = [
  " a /  | b", " a |  / b", "a /  | b", "a |  / b", " a | b", " } | }", "a | b", "a |  b",
]

test "each kind of boundary scores more than the next, however much deeper it is" {
  for i in 1..best_first.size {
    expect score_at_bar(best_first[i - 1], depth: 500) > score_at_bar(best_first[i])
  }
}

test "the edges of the text score best" {
  expect by_line(["a"], each(0, 1)) > score_at_bar(best_first[0])
}

test "cutting a block from its header or its closing line is awkward, and nothing else is" {
  depth = each(0, 4, 500)
  for text in ["a |  b", " a | }"] { expect score_at_bar(text, depth) <= 0 }
  for text in [" a | b", " } | }", " a | else", "a | b", "a /  |  b", " a |  / }"] {
    expect score_at_bar(text, depth) > 0
  }
}

test "only the 16 lines on each side of a boundary count" {
  expect score_at_bar(" a{" / ".repeat(15)} | b") == score_at_bar(" a /  | b")
  expect score_at_bar(" a{" / ".repeat(16)} | b") == score_at_bar("a /  | b")
  expect score_at_bar("a | {" / ".repeat(15)} b") == score_at_bar("a |  /  b")
  expect score_at_bar("a | {" / ".repeat(16)} b") == score_at_bar("a |  / b")
}

test "a deeper boundary scores less, but depth never makes one awkward" {
  deep = " ".repeat(500) + "a"
  expect by_line(["a", "b"], 1) > by_line([" a", " b"], 1)
  for depth in 0..99 {
    expect score_at_bar("a | b", depth) > score_at_bar("a | b", depth + 1)
  }

  expect by_line([deep[..], deep[..]], 1) > 0
}

test "a text of blank lines has only natural boundaries" {
  lines = List<Str>.filled(50, "")
  expect by_line(lines, each(0..=50)) > 0
}

// ---- Lines that close a block ----

test "each line that closes a block is known" {
  line = each("}", "})", ")", "],", "</p>", "end", "fi", "done", "esac", "else;", "} while (a);")
  expect boundary("  a()", line) == :before_closer
}

test "a new block gets its own closing word, though a bracket follows the word" {
  expect_shown_whole("it(a, function() /   1 / end) / +it(b, function() / +  2 / +end) / run()")
}

test "a new block is shown whole, however its last line goes on, and wherever its source put it" {
  closer = each("}", ")", "]", "end", "fi", "done", "esac")
  rest = each(
    "",
    "\r\n",
    ")",
    "})",
    "]",
    ",",
    ";",
    " ;;",
    "  # note",
    " -- note",
    " < in",
    " <<< $a",
    " > out",
    " >> out",
    " | sort",
  )
  expect_closing_line("{closer}{rest}")
}

test "a new block gets its own end if, however that's spelled" {
  closer = each(
    "end if",
    "endif",
    "END IF;",
    "End Sub",
    "endfunction",
    "end loop outer;",
    "endif()",
    "END;",
    "#endif // DEBUG",
  )
  expect_shown_whole("start / if a then /   x / {closer} / +if b then / +  y / +{closer} / stop")
}

const kinds_of_block = "if for foreach while do loop case select function sub module"

fn in_any_case(text: Str, edit rng: random.Rng) -> Text {
  text.char_list().map(c => if rng.below(2) == 0 { "{c}" } else { "{c}".upper_ascii() }).join("")
}

test "a new block is shown whole, whichever kind of end it has, in any letter case" (seed: u64) {
  var rng = random.new(seed)
  for rest in ["", "\r\n", ";", " ;", ")", "()", " outer;", " = 5", " // note", "-1", "…"] {
    expect_closing_line("#endif{rest}")
    for kind in kinds_of_block.words() {
      gap = ["", " ", "   ", "\t"][rng.below(4)]
      expect_closing_line(in_any_case("end{gap}{kind}", edit rng) + rest)
    }
  }

  for rest in ["", "\r\n", ";", ")", ",", "  # note", " -- note", " > out"] {
    expect_closing_line(in_any_case("end", edit rng) + rest)
  }
}

test "a new loop gets its own done, with no space in the redirection after it" {
  line = each(
    "done >/dev/null",
    `done <"$f"`,
    "done >>log",
    "done 2>&1",
    "done 2> /dev/null",
    "done <<EOF",
    "done|sort",
    "fi >&2",
    "end --note",
  )
  expect_shown_whole(
    "start / for a in 1 2; do /   x / {line} / +for b in 1 2; do / +  y / +{line} / stop"
  )
}

const block_ends: List<Text> = ["done", "fi", "esac", "end", "END"]
const gaps: List<Text> = ["", " ", "  ", "\t"]

// The operators that Bash's manual gives for redirections.
const redirections = "< > >| >> << <<- <<< <& >& <&- >&- <>"

// A redirection, a pipe or a comment, with any spacing that leaves it one.
fn draw_trailer(edit rng: random.Rng) -> Text {
  (left, right) = (pick(gaps, edit rng), pick(gaps, edit rng))
  target = pick(["log", "/dev/null", `"$f"`, "1", "'EOF'", "$(cmd)"], edit rng)
  redirection = pick(redirections.words().map(word => Text(word)), edit rng)
  match rng.below(5) {
    0 => "{left}{redirection}{right}{target}"
    1 => "{left} {rng.below(12)}{redirection}{right}{target}"
    2 => "{left}{pick(["&>", "&>>"], edit rng)}{right}{target}"
    3 => "{left}{pick(["|", "|&"], edit rng)}{right}{pick(["sort", ""], edit rng)}"
    else => "{left}{pick([" --", "\t--", "-- ", "--\t"], edit rng)}{right}note"
  }
}

test "a new block is shown whole, whatever redirection, pipe or comment ends it" (seed: u64) {
  var rng = random.new(seed)
  for _ in 0..20 {
    expect_closing_line(pick(block_ends, edit rng) + draw_trailer(edit rng))
  }
}

// ---- Lines that start a branch ----

test "each line that starts a block's next branch is known" {
  line = each(`else {`, "elif b:", "except E:", "else", "else:", "except:", "finally:", `} else {`)
  expect boundary("  a()", line) == :before_branch
}

// Every kind of line that starts a branch with a keyword.
const keyword_branches: List<Text> = "else elif except finally".words()
  .list()
  .flat_map(
    word => ["", "\r\n", " b", "\tb", ":", ":  # note", "(b):", `{`, ` {`].map(
      rest => "{word}{rest}"
    )
  )

const all_branches: List<Text> =
  keyword_branches + [`} else {`, `}else{`, `} catch (E e) {`, `}, {`, "} else \{\r\n"]

test "a keyword starts a branch however it's followed" {
  for line in keyword_branches {
    for at in 0..=4 {
      expect by_line(rows_of("try /   x / {line} /   y"), at)
        == by_line(rows_of("try /   x / else: /   y"), at)
    }
  }
}

// ---- Lines that close nothing, though they look as if they might ----

test "a line that only starts like a closing word closes nothing" {
  expect_plain_statement(each("elsewhere()", "eliform()", "exception()", "file()", "done = 1"))
}

test "a closing word that's used as a name closes nothing" {
  line = each(
    "done()",
    "done <- true",
    "done: true",
    "end--",
    "end -= 1",
    "end >= 0",
    "end |= 1",
    "fi.close()",
  )
  expect_plain_statement(line)
}

test "a name that's spelled like a keyword scores as any other statement does" {
  expect_plain_statement(
    each(
      "done = 1",
      "done <- true",
      "end >= 0",
      "end |= 1",
      "end--",
      "elsewhere()",
      "except_count = 1",
      "finally_run()",
    )
  )
}

test "a closing word is just a name before any other operator, however that's spaced" {
  for word in block_ends {
    for gap in gaps {
      for operator in "= == <= >= <=> <- <<= >>= >>>= |= || ||= && &= & - -= -> +".words() {
        for operand in ["1", " 1"] { expect_plain_statement("{word}{gap}{operator}{operand}") }
      }

      for rest in ["2", "2 > 1", "2>=1", "2|1"] { expect_plain_statement("{word}{gap}{rest}") }
    }

    for rest in ["--", "--;", "--\r\n", "--)", "2>1"] { expect_plain_statement("{word}{rest}") }
  }
}

test "a line that only starts like end if scores as any other statement does" {
  line = each("endpoint = 5", "endif_count += 1", "end format", "End of story", "END = 5")
  expect_plain_statement(line)
}

test "a longer word than end if, or than any other such end, closes nothing" {
  rest = each("x", "S", "2", "_", "_count = 1", "é", "名", "٣")
  expect_plain_statement("#endif{rest}")
  for kind in kinds_of_block.words() {
    for start in ["end", "END "] { expect_plain_statement("{start}{kind}{rest}") }
  }
}

test "a longer word than else, or than any other such keyword, starts no branch" {
  for word in ["else", "elif", "except", "finally"] {
    for rest in ["where()", "_count = 1", "2", "é", ".run()", "[0] = 1", "=1"] {
      expect_plain_statement("{word}{rest}")
    }
  }
}

test "other conventions for closing a block aren't known" {
  line = each(
    "FI",
    "Done",
    "ELSE",
    "#ENDIF",
    "# endif",
    "#end",
    "end_if",
    "end try",
    "endswitch",
    "x end if",
    "ené",
  )
  expect_plain_statement(line)
}

// ---- Where a new block goes ----

test "a new function gets its own closing brace" {
  expect_shown_whole(`f { /   1 / } / + / +g { / +  2 / +}`)
}

test "a new first method gets its own decorator" {
  expect_shown_whole("class A: / +  @cached / +  def b(): / +    1 / + /   @cached /   def a():")
}

test "a blank line between functions beats one inside a function" {
  expect_shown_whole("def a(): /   1 /  /   return /  / +def b(): / +  2 / + / +  return / + / c")
}

test "a list item is added or removed whole, with no blank lines to help" {
  expect_shown_whole(`[ / +  { / +    1 / +  }, /   { /     2 /   }, / ]`)
}

test "a new try gets its own finally, with nothing after the word" {
  word = each("finally", "except", "else")
  block = "  try /     A; /   {word} /     Close; /   end;"
  new_block = "+  try / +    B; / +  {word} / +    Close; / +  end;"
  expect_shown_whole("begin / {block} / {new_block} / end;")
}

test "a new try gets its own finally, with a brace after the word" {
  line = each(`finally {`, `else{`, `else {`)
  block = "  try \{ /     A(); /   } /   {line} /     Close(); /   }"
  new_block = "+  try \{ / +    B(); / +  } / +  {line} / +    Close(); / +  }"
  expect_shown_whole("f() \{ / {block} / {new_block} / }")
}

test "a new block doesn't start with the else of the one above" {
  text = each(
    `f() { /   if (a) /     x(); /   else /     z(); / +  if (b) / +    y(); / +  else / +    z(); / }`,
    `try: /   if a: /     x() /   else: /     z() / +  if b: / +    y() / +  else: / +    z() / finally: /   w()`,
  )
  expect_shown_whole(text)
}

// A header and its statements. With so few statements to draw from, bodies often end alike.
fn draw_part(header: Str, edit rng: random.Rng) -> List<Text> {
  var lines: List<Text> = [header]
  for _ in 0..=rng.below(3) { lines.push(pick(["  x()", "  log()"], edit rng)) }
  lines
}

// Puts the rows in an outer block, with the middle ones marked as new. After them may come more of
// that block, its next branch, its closing line, a line outside it, or the end of the text.
fn in_outer_block(above: [Text], added: [Text], below: [Text], edit rng: random.Rng) -> Text {
  var rows: List<Text> = ["try"]
  rows.append(above.map(line => "  {line}"))
  rows.append(added.map(line => "+  {line}"))
  rows.append(below.map(line => "  {line}"))
  if rng.below(5) > 0 {
    rows.push(pick(["  next()", "finally:", "}", "next()"], edit rng))
  }

  rows.join(" / ")
}

test "a new block is shown whole, whichever branch it shares with the block above" (seed: u64) {
  var rng = random.new(seed)
  for _ in 0..5 {
    var shared_end = draw_part(pick(all_branches, edit rng), edit rng)
    if rng.below(2) == 0 { shared_end.push(pick(["}", "end;", "fi"], edit rng)) }
    above = draw_part("if a", edit rng) + shared_end
    added = draw_part("if c", edit rng) + shared_end
    expect_shown_whole(in_outer_block(above, added, [], edit rng))
  }
}

// ---- Where a new branch goes ----

test "a new branch doesn't start with the last line of the one above" {
  text = each(
    `if a: /   x() /   log() / +elif b: / +  y() / +  log() / else: /   z()`,
    `try: /   x() / except A: /   a() /   log() / +except B: / +  b() / +  log() / finally: /   z()`,
    `if a; then /   x /   log / +elif b; then / +  y / +  log / fi`,
    `if (a) { /   x(); /   log(); / +} else { / +  y(); / +  log(); / }`,
    `try { /   x(); / } catch (A e) { /   a(); /   log(); / +} catch (B e) { / +  b(); / +  log(); / }`,
  )
  expect_shown_whole(text)
}

test "a new branch of plain statements is shown whole, wherever it is in its block" (seed: u64) {
  var rng = random.new(seed)
  for _ in 0..5 {
    // With the same header as its neighbor, either of the two could be called the new one.
    var headers = copy all_branches
    rng.shuffle(edit headers)

    var above = draw_part("if a", edit rng), below = List<Text>()
    if rng.below(2) == 0 { above.append(draw_part(headers[0], edit rng)) }
    added = draw_part(headers[1], edit rng)
    if rng.below(2) == 0 { below.append(draw_part(headers[2], edit rng)) }
    if rng.below(2) == 0 { below.push(pick(["}", "end;", "fi"], edit rng)) }
    expect_shown_whole(in_outer_block(above, added, below, edit rng))
  }
}

test "a new branch that ends with a closed block isn't slid to a branch inside that" {
  inner = "  if c; then /     x /   else /     log /   fi"
  new_inner = "+  if d; then / +    y / +  else / +    log / +  fi"
  expect_shown_whole("if a; then / {inner} / +elif b; then / {new_inner} / fi")
}

// ---- What's swallowed ----

test "a new last method isn't merged with an edit just above it" {
  text = `A { /   f { / -    1 / +    2 /   } / + / +  g { / +    3 / +  } / }`
  expect tidied(text) == text
}

test "a brace between two rewrites is swallowed, but a statement isn't" {
  expect tidied("-  a / +  b / } / -c / +d") == "-  a / -} / -c / +  b / +} / +d"
  expect tidied("-a / +b / keep() / -c / +d") == "-a / +b / keep() / -c / +d"
}

test "a brace between two rewrites is swallowed only if the budget covers it" {
  text = "-  a / +  b / } / -c / +d"
  example = parse(text)
  Example { before, after, script } = example

  short = readable.tidy(before, after, script, by_line, budget: 1)
  expect example.marked(short.script) == text and short.growth == 0

  enough = readable.tidy(before, after, script, by_line, budget: 2)
  expect example.marked(enough.script) == "-  a / -} / -c / +  b / +} / +d" and enough.growth == 2
}
