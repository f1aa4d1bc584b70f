// Tidying with a caller's own cut rule.
import readable
import ./marks

// Every boundary scores 0, and only those in `allowed` may be cut, in either sequence.
fn tidied(marked: Str, allowed: [Size]) -> (Text, Int) {
  example = marks.parse(marked)
  result = readable.tidy(
    example.before,
    example.after,
    example.script,
    (_, _) => 0,
    cut_rule: (_, at) => allowed.has(at),
  )
  (example.marked(result.script), result.growth)
}

test "a change slides to a clean position, past those that aren't" {
  expect tidied("aaa<a>", [1, 2]) == ("a<a>aa", 0)
  expect tidied("aaaaa[a]", [1, 2]) == ("a[a]aaaa", 0)
}

test "of clean positions that tie, the last wins" {
  expect tidied("<a>aaaaaaa", [1, 2, 4, 5]) == ("aaaa<a>aaa", 0)
}

test "a clean position beats one that isn't, whatever they score" {
  example = marks.parse("aaa[aa]<a>")
  result = readable.tidy(
    example.before,
    example.after,
    example.script,
    (_, at) => if at < 3 { i32.min_value() } else { i32.max_value() },
    cut_rule: (_, at) => at < 3,
  )
  expect example.marked(result.script) == "[aa]<a>aaa"
}

// Every boundary scores 0, nothing is swallowed, and there may be no cut just before a B.
fn joined(marked: Str) -> Text {
  example = marks.parse(marked)
  result = readable.tidy(
    example.before,
    example.after,
    example.script,
    (_, _) => 0,
    swallow_up_to: 0,
    cut_rule: (chars, at) => chars[at] != 'B',
  )
  example.marked(result.script)
}

test "two clean changes aren't joined into one that isn't" {
  expect joined("x<ab>a<c>y") == "xa<bac>y"
  expect joined("x<aB>a<c>y") == "x<aB>a<c>y"
}

test "the later neighbor moves if moving the earlier one wouldn't be clean" {
  expect joined("x<aB>a<ca>y") == "x<aBac>ay"
}

test "the ends of a sequence may be cut, whatever the rule says" {
  expect tidied("ab[c]<x>de", []) == ("[abcde]<abxde>", 8)
  expect tidied("[abcde]<abxde>", []) == ("[abcde]<abxde>", 0)
}

test "an empty change is dropped, and never widened" { expect tidied("a[]bc", []) == ("abc", 0) }

test "a change is widened to the nearest places where both sequences may be cut" {
  expect tidied("abcd[e]<xy>fghij", [1, 2, 6, 8, 9]) == ("ab[cdefgh]<cdxyfgh>ij", 10)
}

test "a start or a finish that's allowed stays" {
  expect tidied("ab[c]<x>def", [1, 2, 5]) == ("ab[cde]<xde>f", 4)
  expect tidied("ab[c]<x>def", [1, 3, 5]) == ("a[bc]<bx>def", 2)
}

test "changes that meet as they're widened become one" {
  expect tidied("[a]<x>bcde[f]<y>", []) == ("[abcdef]<xbcdey>", 8)
  expect tidied("[a]<x>bcde[f]<y>", [3]) == ("[abcdef]<xbcdey>", 8)
  expect tidied("[a]<x>bcdefgh[i]<y>", [2, 7]) == ("[ab]<xb>cdefg[hi]<hy>", 4)
}

test "a whole block is widened too, where it cuts the sequence that it has no items of" {
  example = marks.parse("ab<x>cd")
  result = readable.tidy(
    example.before,
    example.after,
    example.script,
    (_, _) => 1,
    swallow_up_to: 0,
    cut_rule: (chars, at) => chars[at - 1..=at] != ['b', 'c'],
  )
  expect example.marked(result.script) == "a[bc]<bxc>d"
}

test "the rule is asked once for each boundary between two items" {
  example = marks.parse("a<a>aa")
  var asked = List<(Int, Int)>()
  _ = readable.tidy(example.before, example.after, example.script, (_, _) => 0, 3, (chars, at) => {
    asked.push((chars.size, at))
    asked.size % 3 == 0
  })

  expect asked.sorted() == [(3, 1), (3, 2), (4, 1), (4, 2), (4, 3)]
}
