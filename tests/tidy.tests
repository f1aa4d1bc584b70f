import readable
import ./marks

// Only the start of a word and the ends of the text are natural.
fn after_spaces(chars: [Char], at: Size) -> readable.Score {
  if at == 0 or at == chars.size or chars[at - 1] == ' ' { 1 } else { 0 }
}

fn tidied(marked: Str) -> Text {
  example = marks.parse(marked)
  example.marked(readable.tidy(example.before, example.after, example.script, after_spaces).script)
}

test "changes that touch become one, with the removal first" {
  expect tidied("<d>[c]<o>[a][t]<g>s") == "[cat]<dog>s"
}

test "empty changes are dropped" {
  example = marks.parse("[]a<>b[]")
  result = readable.tidy(example.before, example.after, example.script, after_spaces)
  expect result.script.is_empty() and result.growth == 0
}

test "an incorrect script is refused" {
  expect readable.tidy("cat".bytes, "cut".bytes, [], (_, _) => 0) fails :mismatch(_)
}

test "an insertion or a removal slides to its best position, from either side" {
  expect tidied("a c<ow c>at") == "a <cow >cat"
  expect tidied("a< cow> cat") == "a <cow >cat"
  expect tidied("a c[ow c]at") == "a [cow ]cat"
}

test "a replacement slides only where both of its sides repeat" {
  expect tidied("a c[ow c]<alf c>at") == "a [cow ]<calf >cat"
  expect tidied("a[ cow]<sp> cat") == "a[ cow]<sp> cat"
}

test "of positions that tie, the last wins" {
  expect tidied("x<a>aaay") == "xaaa<a>y"
  expect tidied("<ha >ha ha ho") == "ha ha <ha >ho"
}

test "changes that slide into each other are joined" {
  expect tidied("x<a>a<a>a<a>ay") == "xaaa<aaa>y"
}

test "scores at the ends of their range don't overflow" {
  example = marks.parse("x[ab]<aab>aay")
  extreme = each(i32.min_value(), i32.max_value())
  result = readable.tidy(example.before, example.after, example.script, (_, _) => extreme)
  expect example.marked(result.script) == "xa[ba]<aba>ay"
}

test "a change with no natural position slides to join a neighbor" {
  expect tidied("x<y>ab<zab>w") == "x<yabz>abw"
  expect tidied("x [abz]ab<y>w") == "x ab[zab]<y>w"
}

test "the later neighbor moves if moving the earlier one would make a worse end" {
  example = marks.parse("x<aB>a<ca>y")
  result = readable.tidy(
    example.before,
    example.after,
    example.script,
    (chars, at) => if chars.get(at) is some('B') { -1 } else { 0 },
  )
  expect example.marked(result.script) == "x<aBac>ay"
}

test "an insertion that was scattered among matching letters is gathered" {
  expect tidied("<s>c<r>a<p i>t<, cat>") == "<scrap it, >cat"
}

test "a whole block isn't dragged to a neighbor" {
  expect tidied("[c]<b>at <hat >on") == "[c]<b>at <hat >on"
  expect tidied("a [car ]ca[t]<b>") == "a [car ]ca[t]<b>"
}

fn growth(marked: Str, swallow_up_to: Size) -> Int {
  example = marks.parse(marked)
  readable.tidy(example.before, example.after, example.script, after_spaces, swallow_up_to).growth
}

test "a stray letter between two rewrites is swallowed, which costs two edits" {
  expect tidied("[c]<b>a[t]<g>") == "[cat]<bag>"
  expect growth("[c]<b>a[t]<g>", 3) == 2
}

test "a match is kept if it's longer than the limit" {
  expect growth("[c]<b>a[t]<g>", 0) == 0
  expect growth("[abcd]<e>fghi[j]<klmn>", 3) == 0
  expect growth("[abcd]<e>fghi[j]<klmn>", 4) == 8
}

test "the limit is three items, unless another is given" {
  expect tidied("[abcd]<e>fgh[j]<klmn>") == "[abcdfghj]<efghklmn>"
  expect tidied("[abcd]<e>fghi[j]<klmn>") == "[abcd]<e>fghi[j]<klmn>"
}

test "a match is kept if it's longer than either change beside it" {
  expect growth("[a]<b>cd[ef]<g>", 3) == 0
  expect growth("[ef]<g>cd[a]<b>", 3) == 0
}

test "swallowing one match can make an earlier one look tiny" {
  expect tidied("[ab]<c>de[f]<g>h[i]<j>") == "[abdefhi]<cdeghj>"
}

test "a match is kept if it's natural in both sequences" {
  expect growth("[cat ]<dog >a [x]<yz>", 3) == 0
  expect growth("[cat ]<dog>a [x]<yz>", 3) == 4
  expect growth("[cat]<dog >a [x]<yz>", 3) == 4
}

test "a match beside a whole block is kept" {
  expect tidied("<big >c[at]<ow>") == "<big >c[at]<ow>"
  expect tidied("[ca]<do>t [big ]x") == "[ca]<do>t [big ]x"
}

test "each boundary is scored once, so a score whose answers vary can't keep a change moving" {
  example = marks.parse("a<a>aa")
  var asked = List<(Int, Int)>()
  _ = readable.tidy(example.before, example.after, example.script, (chars, at) => {
    asked.push((chars.size, at))
    i32(asked.size % 3)
  })

  expect asked.sorted() == List.filled_by(4, at => (3, at)) + List.filled_by(5, at => (4, at))
}
