// Tidying with a budget for swallowing.
import random
import readable
import readable/prose { by_char, whole_characters_by_char, whole_words_by_char }
import ./marks { flat, tidied }

// Swallowing costs 2 in the first pair, and 6 in the second.
const fox = "A [qu]<t>i[ck]<red> fox."
const tidy_fox = "A [quick]<tired> fox."
const pay = "Pay <$150 or >$15<, whichever is less>."
const tidy_pay = "Pay [$15]<$150 or $15, whichever is less>."

test "a match is swallowed only if the budget covers it" {
  expect tidied(fox, by_char, budget: each(2, 100, Int.max_value())) == (tidy_fox, 2)
  expect tidied(fox, by_char, budget: each(0, 1)) == (fox, 0)
}

test "a budget that's just enough swallows every match" {
  expect tidied("{fox} {fox}", by_char, budget: 4) == ("{tidy_fox} {tidy_fox}", 4)
  expect tidied("{pay} {fox}", by_char, budget: 8) == ("{tidy_pay} {tidy_fox}", 8)
}

test "a match that alone costs more than the budget doesn't stand in the way of others" {
  expect tidied("{pay} {fox}", by_char, budget: 5) == ("{pay} {tidy_fox}", 2)
}

test "the limit still applies to each match" {
  expect tidied("{pay} {fox}", by_char, swallow_up_to: 2, budget: 100) == ("{pay} {tidy_fox}", 2)
}

test "sliding and joining cost nothing" {
  expect tidied("We ate. We l<augh>e<d. We le>ft.", by_char, budget: 0)
    == ("We ate. <We laughed. >We left.", 0)
}

test "widening isn't counted against the budget, or held back by it" {
  marked = "The ca[t]<r> st[e]<o>ps."
  expect tidied(marked, by_char, cut_rule: whole_words_by_char, budget: 0)
    == ("The [cat]<car> [steps]<stops>.", 12)
  expect tidied(marked, by_char, cut_rule: whole_words_by_char, budget: 2)
    == ("The [cat steps]<car stops>.", 14)
}

test "a character is made whole with no budget to spend, and the match beside it is paid for" {
  marked = "🇫[🇷]<🇮> [ab]<cd>"
  expect tidied(marked, by_char, cut_rule: whole_characters_by_char, budget: 0)
    == ("[🇫🇷]<🇫🇮> [ab]<cd>", 2)
  expect tidied(marked, by_char, cut_rule: whole_characters_by_char, budget: 2)
    == ("[🇫🇷 ab]<🇫🇮 cd>", 4)
}

test "an empty text needs no budget" {
  marked = each("<Hi.>", "[Hi.]")
  expect tidied(marked, by_char, cut_rule: whole_words_by_char, budget: 0) == (marked, 0)
}

test "two empty texts give an empty script" {
  empty = List<Char>()
  result = readable.tidy(empty, empty, [], by_char, cut_rule: whole_words_by_char, budget: 0)
  expect result.script.is_empty() and result.growth == 0
}

test "one budget covers what's swallowed before widening and after it" {
  marked = "The ca[t]<r> st[e]<o>ps. A [red]<old> [hen]<fox>."
  expect tidied(marked, by_char, cut_rule: whole_words_by_char, budget: 4)
    == ("The [cat steps]<car stops>. A [red hen]<old fox>.", 16)
  expect tidied(marked, by_char, cut_rule: whole_words_by_char, budget: 2)
    == ("The [cat]<car> [steps]<stops>. A [red]<old> [hen]<fox>.", 12)
}

test "a budget that's too small isn't spent on what widening takes in" {
  expect tidied("{fox} The ca[t]<r> st[e]<o>ps.", by_char, cut_rule: whole_words_by_char, budget: 2)
    == ("{tidy_fox} The [cat steps]<car stops>.", 16)
}

// Whichever match were swallowed, a second call could afford the other.
test "nothing is swallowed if tidying again would then swallow the rest" {
  expect tidied("{fox} {fox}", by_char, budget: each(2, 3)) == ("{fox} {fox}", 0)
  expect tidied("{pay} {fox}", by_char, budget: each(6, 7)) == ("{pay} {fox}", 0)
}

test "earlier matches come first" {
  expect tidied("{fox} {fox} {fox}", by_char, budget: 2) == ("{tidy_fox} {fox} {fox}", 2)
  expect tidied("{pay} {fox} {pay}", by_char, budget: 6) == ("{tidy_pay} {fox} {pay}", 6)
  expect tidied("{pay} {fox} {fox} {pay} {fox}", by_char, budget: 2)
    == ("{pay} {tidy_fox} {fox} {pay} {fox}", 2)
}

test "a budget of 4 swallows as many matches as the table in README.md says" {
  for index, swallowed in [1, 2, 0, 1, 2, 0, 1] {
    expect tidied("{fox} ".repeat(index + 1), by_char, budget: 4)
      == ("{tidy_fox} ".repeat(swallowed) + "{fox} ".repeat(index + 1 - swallowed), 2 * swallowed)
  }
}

test "a cheaper match doesn't go ahead of an earlier one that the budget covers" {
  expect tidied("{pay} {fox} {fox}", by_char, budget: 6) == ("{pay} {fox} {fox}", 0)
}

test "swallowing can stop partway along a row of stray letters" {
  expect tidied("[a]<b>x".repeat(6), by_char, budget: 4)
    == ("[axaxa]<bxbxb>x[a]<b>x[a]<b>x[a]<b>x", 4)
}

test "of separate matches, those that are swallowed are the first that the budget covers" (
  seed: u64,
) {
  var rng = random.new(seed)
  sentences = List.filled_by(rng.below(20), _ => if rng.below(3) == 0 {
    (pay, tidy_pay, 6)
  } else {
    (fox, tidy_fox, 2)
  })

  budget = rng.below(30)
  (once, growth) = tidied(sentences.map(sentence => sentence.0).join(" "), by_char, budget: budget)
  expect growth <= budget

  var expected = List<Str>(), left = growth
  for (marked, swallowed, cost) in sentences {
    if left > 0 and cost <= budget {
      expected.push(swallowed)
      left -= cost
    } else {
      expected.push(marked)
    }
  }

  expect once == expected.join(" ")
  expect tidied(once, by_char, budget: budget) == (once, 0)
}

// A search found these. In each, stopping early changes how the rest slides and joins.
test "nothing is swallowed if stopping early would still cost too much" {
  marked = "ab[ba]<ba>a[b]<a>bba[b]<a>b<a>ba<a>b[ba]<a>"
  expect tidied(marked, flat, budget: 4) == (marked, 0)
}

test "nothing is swallowed if stopping early would leave a second call something to do" {
  marked = "[a]<aa>b[b]<a>a[b]a<b>"
  expect tidied(marked, flat, budget: 2) == (marked, 0)
}
