// Tidying with a caller's own cut rule.
import readable
import ./marks { flat, tidied }

// Some cut rules. Each is the same for both sequences.
fn only_at(_chars: [Char], at: Size, allowed: [Size]) -> Bool { allowed.has(at) }
fn not_before_capital_b(chars: [Char], at: Size) -> Bool { chars[at] != 'B' }
fn not_inside_bc(chars: [Char], at: Size) -> Bool { chars[at - 1..=at] != ['b', 'c'] }

test "a change slides to a clean position, past those that aren't" {
  expect tidied("aaa<a>", flat, cut_rule: only_at(_, _, [1, 2])) == ("a<a>aa", 0)
  expect tidied("aaaaa[a]", flat, cut_rule: only_at(_, _, [1, 2])) == ("a[a]aaaa", 0)
}

test "of clean positions that tie, the last wins" {
  expect tidied("<a>aaaaaaa", flat, cut_rule: only_at(_, _, [1, 2, 4, 5])) == ("aaaa<a>aaa", 0)
}

test "a clean position beats one that isn't, whatever they score" {
  result = tidied(
    "aaa[aa]<a>",
    (_, at) => if at < 3 { i32.min_value() } else { i32.max_value() },
    cut_rule: only_at(_, _, [1, 2]),
  )
  expect result == ("[aa]<a>aaa", 0)
}

test "two clean changes aren't joined into one that isn't" {
  expect tidied("x<ab>a<c>y", flat, swallow_up_to: 0, cut_rule: not_before_capital_b)
    == ("xa<bac>y", 0)
  expect tidied("x<aB>a<c>y", flat, swallow_up_to: 0, cut_rule: not_before_capital_b)
    == ("x<aB>a<c>y", 0)
}

test "the later neighbor moves if moving the earlier one wouldn't be clean" {
  expect tidied("x<aB>a<ca>y", flat, swallow_up_to: 0, cut_rule: not_before_capital_b)
    == ("x<aBac>ay", 0)
}

test "the ends of a sequence may be cut, whatever the rule says" {
  expect tidied("ab[c]<x>de", flat, cut_rule: only_at(_, _, [])) == ("[abcde]<abxde>", 8)
  expect tidied("[abcde]<abxde>", flat, cut_rule: only_at(_, _, [])) == ("[abcde]<abxde>", 0)
}

test "an empty change is dropped, and never widened" {
  expect tidied("a[]bc", flat, cut_rule: only_at(_, _, [])) == ("abc", 0)
}

test "a change is widened to the nearest places where both sequences may be cut" {
  expect tidied("abcd[e]<xy>fghij", flat, cut_rule: only_at(_, _, [1, 2, 6, 8, 9]))
    == ("ab[cdefgh]<cdxyfgh>ij", 10)
}

test "a start or a finish that's allowed stays" {
  expect tidied("ab[c]<x>def", flat, cut_rule: only_at(_, _, [1, 2, 5])) == ("ab[cde]<xde>f", 4)
  expect tidied("ab[c]<x>def", flat, cut_rule: only_at(_, _, [1, 3, 5])) == ("a[bc]<bx>def", 2)
}

test "changes that meet as they're widened become one" {
  expect tidied("[a]<x>bcde[f]<y>", flat, cut_rule: only_at(_, _, [])) == ("[abcdef]<xbcdey>", 8)
  expect tidied("[a]<x>bcde[f]<y>", flat, cut_rule: only_at(_, _, [3])) == ("[abcdef]<xbcdey>", 8)
  expect tidied("[a]<x>bcdefgh[i]<y>", flat, cut_rule: only_at(_, _, [2, 7]))
    == ("[ab]<xb>cdefg[hi]<hy>", 4)
}

test "a whole block is widened too, where it cuts the sequence that it has no items of" {
  expect tidied("ab<x>cd", (_, _) => 1, swallow_up_to: 0, cut_rule: not_inside_bc)
    == ("a[bc]<bxc>d", 4)
}

test "the rule is asked once for each boundary between two items" {
  example = marks.parse("a<a>aa")
  var asked = List<(Int, Int)>()
  _ = readable.tidy(example.before, example.after, example.script, (_, _) => 0, 3, (chars, at) => {
    asked.push((chars.size, at))
    asked.size % 3 == 0
  })

  expect asked.sorted() == [(3, 1), (3, 2), (4, 1), (4, 2), (4, 3)]
}
