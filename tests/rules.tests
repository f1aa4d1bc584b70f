// Tries the rules of NOTES.md on generated scripts and scores, without any of the package's
// helpers.
import random
import readable { Change, Tidied }
import ./cases { Case, Letter, Settings, arbitrary_score, shifted }

fn Case.applied(self, script: [Change]) -> List<Letter> {
  var items = copy @before
  for change in reverse script {
    added = @after[change.start.after..change.end.after]
    items = items[..change.start.before] + added + items[change.end.before..]
  }

  items
}

fn edit_count(script: [Change]) -> Int {
  script.sum(change => change.end.before + change.end.after)
    - script.sum(change => change.start.before + change.start.after)
}

fn Case.expect_best_positions(self, script: [Change], settings: Settings) {
  for index, change in script {
    floor = if index == 0 { 0 } else { script[index - 1].end.before }
    ceiling = if index + 1 == script.size { @before.size } else { script[index + 1].start.before }
    expect change.start != change.end and (index == 0 or floor < change.start.before)

    own = @score_at(change, 0, settings.values) else panic("a change can stay where it is")
    for shift in floor - change.start.before..=ceiling - change.end.before {
      other = @score_at(change, shift, settings.values) else continue
      if not @is_clean(shifted(change, shift), settings) { continue }

      expect other < own or (other == own and shift <= 0)
    }
  }
}

// Tidies the case, checks what has to hold whatever the settings, and returns the answer.
fn Case.expect_rules(self, settings: Settings) -> Tidied {
  tidied = @tidied(settings)
  expect @applied(tidied.script) == @after
  expect 0 <= tidied.growth == edit_count(tidied.script) - edit_count(@script)
  for change in tidied.script { expect @is_clean(change, settings) }
  @expect_best_positions(tidied.script, settings)

  // With no cut rule, all of the growth comes from swallowing.
  if settings.answers is none {
    expect tidied.growth <= 2 * settings.limit * (@script.size - tidied.script.size)
    if settings.budget is some(most) { expect tidied.growth <= most }
  }

  again = Case { ..self, script: tidied.script }.tidied(settings)
  expect again.script == tidied.script and again.growth == 0
  tidied
}

test "the rules hold for every script of up to six steps" {
  for case in cases.all_up_to(6) {
    _ = case.expect_rules(Settings { values: [0], limit: 0 })
    _ = case.expect_rules(Settings { values: [1, 0, 2, -1, 1], limit: 2 })
  }
}

test "the rules hold for long scripts and any scores" (seed: u64) {
  var rng = random.new(seed)
  case = cases.draw(edit rng)
  _ = case.expect_rules(cases.draw_settings(edit rng))
}

// Where the changes of a script start and end, in either sequence.
fn cuts(script: [Change]) -> List<Size> {
  var found = List<Size>()
  for change in script {
    Change { start, end } = change
    if start.before != end.before { found.extend([start.before, end.before]) }
    if start.after != end.after { found.extend([start.after, end.after]) }
  }

  found
}

// Every boundary that the given script doesn't cut is a bad one, but for a few. So no slide can
// gain by moving an end to a bad one, and with nothing swallowed, only a join could put one there.
test "a script that cuts only at good boundaries still does so once it's joined" (seed: u64) {
  var rng = random.new(seed)
  case = cases.draw(edit rng)
  good = cuts(case.script) + List.filled_by(rng.below(20), _ => Size(rng.below(150)))

  tidied = readable.tidy(
    case.before,
    case.after,
    case.script,
    (_, at) => if good.has(at) { 0 } else { -1 },
    swallow_up_to: 0,
  )
  for at in cuts(tidied.script) { expect good.has(at) }
}

test "with any cut rule, the script is correct and clean, and stays as it is" (seed: u64) {
  var rng = random.new(seed)
  case = cases.draw(edit rng)
  var settings = cases.draw_settings(edit rng)
  settings.answers = cases.draw_answers(edit rng)
  _ = case.expect_rules(settings)
}

// The rule allows little but the cuts that the script has. With nothing swallowed, only widening
// could make it grow.
test "a script whose changes are all clean is never widened" (seed: u64) {
  var rng = random.new(seed)
  case = cases.draw(edit rng)
  values = cases.draw_values(edit rng)
  var allowed = List.filled_by(rng.below(20), _ => Size(rng.below(150)))
  for Change { start, end } in case.script {
    allowed.extend([start.before, start.after, end.before, end.after])
  }

  tidied = readable.tidy(
    case.before,
    case.after,
    case.script,
    (items, at) => arbitrary_score(items, at, values),
    swallow_up_to: 0,
    cut_rule: (_, at) => allowed.has(at),
  )
  expect tidied.growth == 0
}

test "with no cut rule, the growth is within the budget, and enough changes nothing" (seed: u64) {
  var rng = random.new(seed)
  case = cases.draw(edit rng)
  settings = cases.draw_settings(edit rng)
  unlimited = case.tidied(settings)

  for budget in 0..=unlimited.growth + 1 {
    tidied = case.expect_rules(Settings { ..settings, budget })
    expect (tidied == unlimited) == (budget >= unlimited.growth)
  }
}

test "with any budget, the script is correct and clean, and stays as it is" (seed: u64) {
  var rng = random.new(seed)
  case = cases.draw(edit rng)
  settings = cases.draw_settings(edit rng)
  answers = cases.draw_answers(edit rng)
  for budget in 0..20 {
    _ = case.expect_rules(Settings { ..settings, budget })
    _ = case.expect_rules(Settings { ..settings, answers, budget })
  }
}
