// Tidying with a budget for swallowing.
import random
import readable { Budget }
import readable/prose
import ./marks

fn within(budget: Budget, marked: Str, swallow_up_to: Size = 3) -> (Text, Int) {
  example = marks.parse(marked)
  result = readable.tidy(
    example.before,
    example.after,
    example.script,
    prose.by_char,
    swallow_up_to,
    budget: budget,
  )
  (example.marked(result.script), result.growth)
}

fn whole_words_within(budget: Budget, marked: Str) -> (Text, Int) {
  example = marks.parse(marked)
  result = readable.tidy(
    example.before,
    example.after,
    example.script,
    prose.by_char,
    cut_rule: prose.whole_words_by_char,
    budget: budget,
  )
  (example.marked(result.script), result.growth)
}

// Swallowing costs 2 in the first pair, and 6 in the second.
const fox = "A [qu]<t>i[ck]<red> fox."
const tidy_fox = "A [quick]<tired> fox."
const pay = "Pay <$150 or >$15<, whichever is less>."
const tidy_pay = "Pay [$15]<$150 or $15, whichever is less>."

test "a match is swallowed only if the budget covers it" {
  expect within(each(2, 100, Int.max_value()), fox) == (tidy_fox, 2)
  expect within(each(0, 1), fox) == (fox, 0)
}

test "a budget that's just enough swallows every match" {
  expect within(4, "{fox} {fox}") == ("{tidy_fox} {tidy_fox}", 4)
  expect within(8, "{pay} {fox}") == ("{tidy_pay} {tidy_fox}", 8)
}

test "a match that alone costs more than the budget doesn't stand in the way of others" {
  expect within(5, "{pay} {fox}") == ("{pay} {tidy_fox}", 2)
}

test "the limit still applies to each match" {
  expect within(100, "{pay} {fox}", swallow_up_to: 2) == ("{pay} {tidy_fox}", 2)
}

test "sliding and joining cost nothing" {
  expect within(0, "We ate. We l<augh>e<d. We le>ft.") == ("We ate. <We laughed. >We left.", 0)
}

test "widening isn't counted against the budget, or held back by it" {
  marked = "The ca[t]<r> st[e]<o>ps."
  expect whole_words_within(0, marked) == ("The [cat]<car> [steps]<stops>.", 12)
  expect whole_words_within(2, marked) == ("The [cat steps]<car stops>.", 14)
}

test "one budget covers what's swallowed before widening and after it" {
  marked = "The ca[t]<r> st[e]<o>ps. A [red]<old> [hen]<fox>."
  expect whole_words_within(4, marked) == ("The [cat steps]<car stops>. A [red hen]<old fox>.", 16)
  expect whole_words_within(2, marked)
    == ("The [cat]<car> [steps]<stops>. A [red]<old> [hen]<fox>.", 12)
}

test "a budget that's too small isn't spent on what widening takes in" {
  expect whole_words_within(2, "{fox} The ca[t]<r> st[e]<o>ps.")
    == ("{tidy_fox} The [cat steps]<car stops>.", 16)
}

// Whichever match were swallowed, a second call could afford the other.
test "nothing is swallowed if tidying again would then swallow the rest" {
  expect within(each(2, 3), "{fox} {fox}") == ("{fox} {fox}", 0)
  expect within(each(6, 7), "{pay} {fox}") == ("{pay} {fox}", 0)
}

test "earlier matches come first" {
  expect within(2, "{fox} {fox} {fox}") == ("{tidy_fox} {fox} {fox}", 2)
  expect within(6, "{pay} {fox} {pay}") == ("{tidy_pay} {fox} {pay}", 6)
  expect within(2, "{pay} {fox} {fox} {pay} {fox}") == ("{pay} {tidy_fox} {fox} {pay} {fox}", 2)
}

test "a budget of 4 swallows as many matches as the table in README.md says" {
  for index, swallowed in [1, 2, 0, 1, 2, 0, 1] {
    expect within(4, "{fox} ".repeat(index + 1))
      == ("{tidy_fox} ".repeat(swallowed) + "{fox} ".repeat(index + 1 - swallowed), 2 * swallowed)
  }
}

test "a cheaper match doesn't go ahead of an earlier one that the budget covers" {
  expect within(6, "{pay} {fox} {fox}") == ("{pay} {fox} {fox}", 0)
}

test "swallowing can stop partway along a row of stray letters" {
  expect within(4, "[a]<b>x".repeat(6)) == ("[axaxa]<bxbxb>x[a]<b>x[a]<b>x[a]<b>x", 4)
}

test "of separate matches, those that are swallowed are the first that the budget covers" (
  seed: u64,
) {
  var rng = random.new(seed)
  sentences = List.filled_by(rng.below(20), _ => if rng.below(3) == 0 {
    (pay, tidy_pay, 6)
  } else {
    (fox, tidy_fox, 2)
  })

  budget = rng.below(30)
  (tidied, growth) = within(budget, sentences.map(sentence => sentence.0).join(" "))
  expect growth <= budget

  var expected = List<Str>(), left = growth
  for (marked, swallowed, cost) in sentences {
    if left > 0 and cost <= budget {
      expected.push(swallowed)
      left -= cost
    } else {
      expected.push(marked)
    }
  }

  expect tidied == expected.join(" ")
  expect within(budget, tidied) == (tidied, 0)
}

fn expect_unchanged_with_flat_score(budget: Budget, marked: Str) {
  example = marks.parse(marked)
  result = readable.tidy(example.before, example.after, example.script, (_, _) => 0, budget: budget)
  expect example.marked(result.script) == marked
}

// A search found these. In each, stopping early changes how the rest slides and joins.
test "nothing is swallowed if stopping early would still cost too much" {
  expect_unchanged_with_flat_score(4, "ab[ba]<ba>a[b]<a>bba[b]<a>b<a>ba<a>b[ba]<a>")
}

test "nothing is swallowed if stopping early would leave a second call something to do" {
  expect_unchanged_with_flat_score(2, "[a]<aa>b[b]<a>a[b]a<b>")
}
