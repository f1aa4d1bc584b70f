import readable
import ./marks { tidied }

// Only the start of a word and the ends of the text are natural.
fn after_spaces(chars: [Char], at: Size) -> readable.Score {
  if at == 0 or at == chars.size or chars[at - 1] == ' ' { 1 } else { 0 }
}

test "changes that touch become one, with the removal first" {
  expect tidied("<d>[c]<o>[a][t]<g>s", after_spaces) == ("[cat]<dog>s", 0)
}

test "empty changes are dropped" {
  example = marks.parse("[]a<>b[]")
  result = readable.tidy(example.before, example.after, example.script, after_spaces)
  expect result.script.is_empty() and result.growth == 0
}

test "an incorrect script is refused" {
  expect readable.tidy("cat".bytes, "cut".bytes, [], (_, _) => 0) fails :mismatch(_)
}

test "an insertion or a removal slides to its best position, from either side" {
  expect tidied("a c<ow c>at", after_spaces) == ("a <cow >cat", 0)
  expect tidied("a< cow> cat", after_spaces) == ("a <cow >cat", 0)
  expect tidied("a c[ow c]at", after_spaces) == ("a [cow ]cat", 0)
}

test "a replacement slides only where both of its sides repeat" {
  expect tidied("a c[ow c]<alf c>at", after_spaces) == ("a [cow ]<calf >cat", 0)
  expect tidied("a[ cow]<sp> cat", after_spaces) == ("a[ cow]<sp> cat", 0)
}

test "of positions that tie, the last wins" {
  expect tidied("x<a>aaay", after_spaces) == ("xaaa<a>y", 0)
  expect tidied("<ha >ha ha ho", after_spaces) == ("ha ha <ha >ho", 0)
}

test "changes that slide into each other are joined" {
  expect tidied("x<a>a<a>a<a>ay", after_spaces) == ("xaaa<aaa>y", 0)
}

test "scores at the ends of their range don't overflow" {
  extreme = each(i32.min_value(), i32.max_value())
  expect tidied("x[ab]<aab>aay", (_, _) => extreme) == ("xa[ba]<aba>ay", 0)
}

test "a change with no natural position slides to join a neighbor" {
  expect tidied("x<y>ab<zab>w", after_spaces) == ("x<yabz>abw", 0)
  expect tidied("x [abz]ab<y>w", after_spaces) == ("x ab[zab]<y>w", 0)
}

test "the later neighbor moves if moving the earlier one would make a worse end" {
  expect tidied("x<aB>a<ca>y", (chars, at) => if chars.get(at) is some('B') { -1 } else { 0 })
    == ("x<aBac>ay", 0)
}

test "an insertion that was scattered among matching letters is gathered" {
  expect tidied("<s>c<r>a<p i>t<, cat>", after_spaces) == ("<scrap it, >cat", 0)
}

test "a whole block isn't dragged to a neighbor" {
  expect tidied("[c]<b>at <hat >on", after_spaces) == ("[c]<b>at <hat >on", 0)
  expect tidied("a [car ]ca[t]<b>", after_spaces) == ("a [car ]ca[t]<b>", 0)
}

test "a stray letter between two rewrites is swallowed, which costs two edits" {
  expect tidied("[c]<b>a[t]<g>", after_spaces, swallow_up_to: each(none, 3)) == ("[cat]<bag>", 2)
}

test "a match is kept if it's longer than the limit" {
  expect tidied("[c]<b>a[t]<g>", after_spaces, swallow_up_to: 0).1 == 0
  expect tidied("[abcd]<e>fghi[j]<klmn>", after_spaces, swallow_up_to: 3).1 == 0
  expect tidied("[abcd]<e>fghi[j]<klmn>", after_spaces, swallow_up_to: 4).1 == 8
}

test "the limit is three items, unless another is given" {
  expect tidied("[abcd]<e>fgh[j]<klmn>", after_spaces) == ("[abcdfghj]<efghklmn>", 6)
  expect tidied("[abcd]<e>fghi[j]<klmn>", after_spaces) == ("[abcd]<e>fghi[j]<klmn>", 0)
}

test "a match is kept if it's longer than either change beside it" {
  expect tidied("[a]<b>cd[ef]<g>", after_spaces, swallow_up_to: 3).1 == 0
  expect tidied("[ef]<g>cd[a]<b>", after_spaces, swallow_up_to: 3).1 == 0
}

test "swallowing one match can make an earlier one look tiny" {
  expect tidied("[ab]<c>de[f]<g>h[i]<j>", after_spaces) == ("[abdefhi]<cdeghj>", 6)
}

test "a match is kept if it's natural in both sequences" {
  expect tidied("[cat ]<dog >a [x]<yz>", after_spaces, swallow_up_to: 3).1 == 0
  expect tidied("[cat ]<dog>a [x]<yz>", after_spaces, swallow_up_to: 3).1 == 4
  expect tidied("[cat]<dog >a [x]<yz>", after_spaces, swallow_up_to: 3).1 == 4
}

test "a match beside a whole block is kept" {
  expect tidied("<big >c[at]<ow>", after_spaces) == ("<big >c[at]<ow>", 0)
  expect tidied("[ca]<do>t [big ]x", after_spaces) == ("[ca]<do>t [big ]x", 0)
}

test "each boundary is scored once, so a score whose answers vary can't keep a change moving" {
  var asked = List<(Int, Int)>()
  _ = tidied("a<a>aa", (chars, at) => {
    asked.push((chars.size, at))
    i32(asked.size % 3)
  })

  expect asked.sorted() == List.filled_by(4, at => (3, at)) + List.filled_by(5, at => (4, at))
}
