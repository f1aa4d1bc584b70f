// Compares `tidy` with a slow, plain version of "What tidying does" in README.md. The claims say
// what's true of a finished script, and this says which of the tidy scripts it has to be.
import random
import readable { Change, Position, Score }
import ./cases { Case, Settings, arbitrary_score, shifted, stepped }

data Model { case: Case, settings: Settings, until: Size? = none }

// A match that was swallowed, by its place in the first sequence.
data Swallow { start: Size, end: Size }

data Run { script: List<Change>, swallows: List<Swallow> }

fn cost(swallows: [Swallow]) -> Int { swallows.sum(swallow => 2 * (swallow.end - swallow.start)) }

fn Model.tidied(self, given: [Change]) -> List<Change> {
  if @settings.budget is some(budget) { @tidied_within(given, budget) } else { @run(given).script }
}

fn Model.run(self, given: [Change]) -> Run {
  var swallows = List<Swallow>()
  script = given.filter(change => change.start != change.end)
  outcomes = [
    merged(script, (first, second) => if first.end == second.start {
      span(first, second)
    } else {
      none
    }),
    @slid(script),
    merged(script, (first, second) => @joined(first, second)),
    merged(script, (first, second) => {
      both = try @swallowed(first, second)
      swallows.push(Swallow { start: first.end.before, end: second.start.before })
      both
    }),
    @widened(script),
  ]

  pass = outcomes.find_where(outcome => outcome != script) else return Run { script, swallows: [] }
  rest = @run(outcomes[pass])
  if pass == swallowing { Run { ..rest, swallows: swallows + rest.swallows } } else { rest }
}

// Which of those passes swallows.
const swallowing = 3

fn Model.tidied_within(self, given: [Change], budget: Int) -> List<Change> {
  unlimited = @run(given)
  if cost(unlimited.swallows) <= budget { return unlimited.script }

  var thrifty = copy self
  while 2 * thrifty.settings.limit > budget { thrifty.settings.limit -= 1 }
  affordable = thrifty.run(given)
  if cost(affordable.swallows) <= budget { return affordable.script }

  plain = Model { ..self, settings: Settings { ..@settings, limit: 0 } }.run(given).script
  once = thrifty.rationed(plain, budget)
  if thrifty.rationed(once, budget) == once { once } else { plain }
}

fn Model.rationed(self, script: [Change], budget: Int) -> List<Change> {
  full = @run(script)
  if cost(full.swallows) <= budget { return full.script }

  // A lot is the fewest items that cost more than the budget.
  var lot = 0, odd = cost(full.swallows)
  while lot <= budget { lot += 2 }
  while odd >= lot { odd -= lot }

  until = full.swallows
    .map(swallow => swallow.end)
    .filter(end => cost(full.swallows.filter(swallow => swallow.end <= end)) <= odd)
    .max()
  partial = Model { ..self, until: until else 0 }.run(script)
  if cost(partial.swallows) <= budget { partial.script } else { copy script }
}

// Merges the first pair of neighbors that `rule` allows, until it allows none.
fn merged(script: [Change], rule: fn(Change, Change) -> Change?) -> List<Change> {
  for i in 1..script.size {
    both = rule(script[i - 1], script[i]) else continue
    return merged(script[..i - 1] + [both] + script[i + 1..], rule)
  }

  script
}

fn Model.slid(self, script: [Change]) -> List<Change> {
  var slid = copy script
  for i, change in script {
    if i > 0 and slid[i - 1] != script[i - 1] { continue }

    floor = if i == 0 { 0 } else { script[i - 1].end.before }
    ceiling = if i + 1 == script.size { @case.before.size } else { script[i + 1].start.before }
    var options = List<(Bool, Int, Int)>()
    for shift in floor - change.start.before..=ceiling - change.end.before {
      if @case.score_at(change, shift, @settings.values) is some(score) {
        options.push((@is_clean(shifted(change, shift)), score, shift))
      }
    }

    (_, _, best) = options.max() else panic("a change can stay where it is")
    slid[i] = shifted(change, best)
  }

  slid
}

fn Model.joined(self, first: Change, second: Change) -> Change? {
  kept = second.start.before - first.end.before
  var options = List<Change>()
  if @may_move(first, kept) { options.push(span(shifted(first, kept), second)) }
  if @may_move(second, -kept) { options.push(span(first, shifted(second, -kept))) }

  if @is_clean(first) and @is_clean(second) { options.retain(both => @is_clean(both)) }

  had = @end_scores(first) + @end_scores(second)
  options.first_where(both => @end_scores(both).all(end => had.any(other => other <= end)))
}

fn Model.is_clean(self, change: Change) -> Bool { @case.is_clean(change, @settings) }

fn Model.end_scores(self, change: Change) -> List<Score> {
  (removed, added) = sizes(change)
  var scores = List<Score>()
  for at in [change.start, change.end] {
    if removed > 0 {
      scores.push(arbitrary_score(@case.before, at.before, @settings.values))
    }

    if added > 0 {
      scores.push(arbitrary_score(@case.after, at.after, @settings.values))
    }
  }

  scores
}

fn Model.may_move(self, change: Change, shift: Int) -> Bool {
  not @is_spared(change) and @case.score_at(change, shift, @settings.values) is not none
}

fn Model.swallowed(self, first: Change, second: Change) -> Change? {
  kept = second.start.before - first.end.before
  if kept > @settings.limit { return none }
  if @until is some(until) and second.start.before > until { return none }
  for change in [first, second] {
    (removed, added) = sizes(change)
    if @is_spared(change) or (kept > removed and kept > added) { return none }
  }

  ends = [first.end, second.start]
  if ends.all(at => @is_natural_before(at) and @is_natural_after(at)) { return none }
  span(first, second)
}

// Each change moves its ends out on its own, as far as its neighbors were. Those that then touch or
// overlap become one.
fn Model.widened(self, script: [Change]) -> List<Change> {
  var widened = copy script
  for i, edit change in widened {
    floor = if i == 0 { 0 } else { script[i - 1].end.before }
    ceiling = if i + 1 == script.size { @case.before.size } else { script[i + 1].start.before }
    while change.start.before > floor and not @case.may_cut(change.start, @settings) {
      change.start = stepped(change.start, -1)
    }

    while change.end.before < ceiling and not @case.may_cut(change.end, @settings) {
      change.end = stepped(change.end, 1)
    }
  }

  merged(widened, (first, second) => if first.end.before >= second.start.before {
    span(first, second)
  } else {
    none
  })
}

fn Model.is_spared(self, change: Change) -> Bool {
  ends = [change.start, change.end]
  match sizes(change) {
    (0, _) => ends.all(at => @is_natural_after(at))
    (_, 0) => ends.all(at => @is_natural_before(at))
    else => false
  }
}

fn Model.is_natural_before(self, at: Position) -> Bool {
  arbitrary_score(@case.before, at.before, @settings.values) > 0
}

fn Model.is_natural_after(self, at: Position) -> Bool {
  arbitrary_score(@case.after, at.after, @settings.values) > 0
}

fn sizes(change: Change) -> (Int, Int) {
  (change.end.before - change.start.before, change.end.after - change.start.after)
}

fn span(first: Change, last: Change) -> Change { Change { start: first.start, end: last.end } }

fn expect_agreement(case: Case, settings: Settings) {
  expect case.tidied(settings).script == Model { case, settings }.tidied(case.script)
}

const varied: List<Score> = [1, 0, 2, -1, 1]

test "tidying agrees with the model on every script of up to five steps" {
  for case in cases.all_up_to(5) {
    expect_agreement(case, Settings { values: [0], limit: 1 })
    expect_agreement(case, Settings { values: varied, limit: 2 })
  }
}

test "tidying agrees with the model on long scripts and any scores" (seed: u64) {
  var rng = random.new(seed)

  // Few scripts depend on the order of the passes, so each seed draws several.
  for _ in 0..10 {
    case = cases.draw(edit rng)
    expect_agreement(case, cases.draw_settings(edit rng))
  }
}

test "with a cut rule, tidying agrees with the model on every script of up to five steps" {
  for case in cases.all_up_to(5) {
    expect_agreement(case, Settings { values: [0], limit: 0, answers: [true, false] })
    expect_agreement(case, Settings { values: varied, limit: 2, answers: [true, false, true] })
  }
}

test "tidying agrees with the model on long scripts and any cut rule" (seed: u64) {
  var rng = random.new(seed)
  for _ in 0..10 {
    case = cases.draw(edit rng)
    var settings = cases.draw_settings(edit rng)
    settings.answers = cases.draw_answers(edit rng)
    expect_agreement(case, settings)
  }
}

test "with a budget, tidying agrees with the model on every script of up to five steps" {
  for case in cases.all_up_to(5) {
    expect_agreement(case, Settings { values: [0], limit: 1, budget: 2 })
    expect_agreement(case, Settings { values: [0], limit: 2, answers: [true, false], budget: 1 })
  }
}

test "tidying agrees with the model on long scripts and any budget" (seed: u64) {
  var rng = random.new(seed)
  for _ in 0..3 {
    case = cases.draw(edit rng)
    var settings = cases.draw_settings(edit rng)
    if rng.below(2) == 0 { settings.answers = cases.draw_answers(edit rng) }

    // Most budgets are too small, and some are just enough.
    full_cost = cost(Model { case, settings }.run(case.script).swallows)
    settings.budget = rng.below(full_cost + 3)
    expect_agreement(case, settings)
  }
}
