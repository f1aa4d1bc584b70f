// Tries the rules of NOTES.md on generated scripts and scores, without any of the package's
// helpers.
import random
import readable { Budget, Change, Score }
import ./cases { Case, Letter, arbitrary_rule, arbitrary_score }

fn Case.applied(self, script: [Change]) -> List<Letter> {
  var items = copy @before
  for change in reverse script {
    added = @after[change.start.after..change.end.after]
    items = items[..change.start.before] + added + items[change.end.before..]
  }

  items
}

fn edit_count(script: [Change]) -> Int {
  script.sum(change => change.end.before + change.end.after)
    - script.sum(change => change.start.before + change.start.after)
}

fn Case.expect_best_positions(self, script: [Change], values: [Score]) {
  for index, change in script {
    floor = if index == 0 { 0 } else { script[index - 1].end.before }
    ceiling = if index + 1 == script.size { @before.size } else { script[index + 1].start.before }
    expect change.start != change.end and (index == 0 or floor < change.start.before)

    own = @score_at(change, 0, values) else panic("a change can stay where it is")
    for shift in floor - change.start.before..=ceiling - change.end.before {
      other = @score_at(change, shift, values) else continue
      expect other < own or (other == own and shift <= 0)
    }
  }
}

fn Case.expect_rules(self, values: [Score], limit: Size) {
  tidied = readable.tidy(
    @before,
    @after,
    @script,
    (items, at) => arbitrary_score(items, at, values),
    limit,
  )
  expect @applied(tidied.script) == @after
  expect tidied.growth == edit_count(tidied.script) - edit_count(@script)
  expect 0 <= tidied.growth <= 2 * limit * (@script.size - tidied.script.size)
  @expect_best_positions(tidied.script, values)

  again = readable.tidy(
    @before,
    @after,
    tidied.script,
    (items, at) => arbitrary_score(items, at, values),
    limit,
  )
  expect again.script == tidied.script and again.growth == 0
}

test "the rules hold for every script of up to six steps" {
  for size in 0..=6 {
    for case in cases.all_of_size(size) {
      case.expect_rules([0], 0)
      case.expect_rules([1, 0, 2, -1, 1], 2)
    }
  }
}

test "the rules hold for long scripts and any scores" (seed: u64) {
  var rng = random.new(seed)
  case = cases.draw(edit rng)
  case.expect_rules(cases.draw_values(edit rng), rng.below(5))
}

// Where the changes of a script start and end, in either sequence.
fn cuts(script: [Change]) -> List<Size> {
  var found = List<Size>()
  for change in script {
    Change { start, end } = change
    if start.before != end.before { found.extend([start.before, end.before]) }
    if start.after != end.after { found.extend([start.after, end.after]) }
  }

  found
}

// Every boundary that the given script doesn't cut is a bad one, but for a few. So no slide can
// gain by moving an end to a bad one, and with nothing swallowed, only a join could put one there.
test "a script that cuts only at good boundaries still does so once it's joined" (seed: u64) {
  var rng = random.new(seed)
  case = cases.draw(edit rng)
  good = cuts(case.script) + List.filled_by(rng.below(20), _ => Size(rng.below(150)))

  tidied = readable.tidy(
    case.before,
    case.after,
    case.script,
    (_, at) => if good.has(at) { 0 } else { -1 },
    swallow_up_to: 0,
  )
  for at in cuts(tidied.script) { expect good.has(at) }
}

fn Case.tidied(
  self,
  script: [Change],
  values: [Score],
  limit: Size,
  answers: [Bool],
  budget: Budget? = none,
) -> readable.Tidied {
  readable.tidy(
    @before,
    @after,
    script,
    (items, at) => arbitrary_score(items, at, values),
    limit,
    (items, at) => arbitrary_rule(items, at, answers),
    budget,
  )
}

test "with any cut rule, the script is correct and clean, and stays as it is" (seed: u64) {
  var rng = random.new(seed)
  case = cases.draw(edit rng)
  values = cases.draw_values(edit rng)
  limit = rng.below(5)
  answers = cases.draw_answers(edit rng)

  tidied = case.tidied(case.script, values, limit, answers)
  expect case.applied(tidied.script) == case.after
  expect tidied.growth == edit_count(tidied.script) - edit_count(case.script)
  for change in tidied.script { expect case.is_clean(change, answers) }

  again = case.tidied(tidied.script, values, limit, answers)
  expect again.script == tidied.script and again.growth == 0
}

// The rule allows little but the cuts that the script has. With nothing swallowed, only widening
// could make it grow.
test "a script whose changes are all clean is never widened" (seed: u64) {
  var rng = random.new(seed)
  case = cases.draw(edit rng)
  values = cases.draw_values(edit rng)
  var allowed = List.filled_by(rng.below(20), _ => Size(rng.below(150)))
  for Change { start, end } in case.script {
    allowed.extend([start.before, start.after, end.before, end.after])
  }

  tidied = readable.tidy(
    case.before,
    case.after,
    case.script,
    (items, at) => arbitrary_score(items, at, values),
    swallow_up_to: 0,
    cut_rule: (_, at) => allowed.has(at),
  )
  expect tidied.growth == 0
}

test "with no cut rule, the growth is within the budget, and enough changes nothing" (seed: u64) {
  var rng = random.new(seed)
  case = cases.draw(edit rng)
  values = cases.draw_values(edit rng)
  limit = rng.below(5)
  unlimited = case.tidied(case.script, values, limit, [true])

  for budget in 0..=unlimited.growth + 1 {
    tidied = case.tidied(case.script, values, limit, [true], budget)
    expect tidied.growth <= budget
    expect (tidied == unlimited) == (budget >= unlimited.growth)
    case.expect_best_positions(tidied.script, values)
  }
}

test "with any budget, the script is correct and clean, and stays as it is" (seed: u64) {
  var rng = random.new(seed)
  case = cases.draw(edit rng)
  values = cases.draw_values(edit rng)
  limit = rng.below(5)
  for answers in [List.filled(1, true), cases.draw_answers(edit rng)] {
    for budget in 0..20 {
      tidied = case.tidied(case.script, values, limit, answers, budget)
      expect case.applied(tidied.script) == case.after
      expect tidied.growth == edit_count(tidied.script) - edit_count(case.script)
      for change in tidied.script { expect case.is_clean(change, answers) }

      again = case.tidied(tidied.script, values, limit, answers, budget)
      expect again.script == tidied.script and again.growth == 0
    }
  }
}
