// Tries the rules of NOTES.md on generated scripts and scores, without any of the package's
// helpers.
import random
import readable { Change, Position, Score }

// With two letters, changes can often slide.
type Letter = a | b
type Step = keep(Letter) | remove(Letter) | add(Letter)

data Case { before: List<Letter> = [], after: List<Letter> = [], script: List<Change> = [] }

fn Case.end(self) -> Position { Position { before: @before.size, after: @after.size } }

fn case_of(steps: [Step]) -> Case {
  var case = Case {}
  for step in steps {
    start = case.end()
    if step is :keep(letter) | :remove(letter) { case.before.push(letter) }
    if step is :keep(letter) | :add(letter) { case.after.push(letter) }
    if step is not :keep(_) { case.script.push(Change { start, end: case.end() }) }
  }

  case
}

// A score with no sense to it, which has many ties and differs between the two sequences.
fn arbitrary_score(items: [Letter], at: Size, values: [Score]) -> Score {
  values[(at + items.size + Int(items.get(at) is some(:a))) % values.size]
}

fn Case.applied(self, script: [Change]) -> List<Letter> {
  var items = copy @before
  for change in reverse script {
    added = @after[change.start.after..change.end.after]
    items = items[..change.start.before] + added + items[change.end.before..]
  }

  items
}

fn edit_count(script: [Change]) -> Int {
  script.sum(change => change.end.before + change.end.after)
    - script.sum(change => change.start.before + change.start.after)
}

// The score of one side of a change once it's moved, or none if it would leave other items behind.
fn moved_score(items: [Letter], start: Int, end: Int, shift: Int, values: [Score]) -> Int? {
  if start == end { return 0 }
  if items[..start] + items[end..] != items[..start + shift] + items[end + shift..] { return none }
  Int(arbitrary_score(items, start + shift, values)) + arbitrary_score(items, end + shift, values)
}

fn Case.score_at(self, change: Change, shift: Int, values: [Score]) -> Int? {
  removed = try moved_score(@before, change.start.before, change.end.before, shift, values)
  added = try moved_score(@after, change.start.after, change.end.after, shift, values)
  removed + added
}

fn Case.expect_best_positions(self, script: [Change], values: [Score]) {
  for index, change in script {
    floor = if index == 0 { 0 } else { script[index - 1].end.before }
    ceiling = if index + 1 == script.size { @before.size } else { script[index + 1].start.before }
    expect change.start != change.end and (index == 0 or floor < change.start.before)

    own = @score_at(change, 0, values) else panic("a change can stay where it is")
    for shift in floor - change.start.before..=ceiling - change.end.before {
      other = @score_at(change, shift, values) else continue
      expect other < own or (other == own and shift <= 0)
    }
  }
}

fn Case.expect_rules(self, values: [Score], limit: Size) {
  tidied = readable.tidy(
    @before,
    @after,
    @script,
    (items, at) => arbitrary_score(items, at, values),
    limit,
  )
  expect @applied(tidied.script) == @after
  expect tidied.growth == edit_count(tidied.script) - edit_count(@script)
  expect 0 <= tidied.growth <= 2 * limit * (@script.size - tidied.script.size)
  @expect_best_positions(tidied.script, values)

  again = readable.tidy(
    @before,
    @after,
    tidied.script,
    (items, at) => arbitrary_score(items, at, values),
    limit,
  )
  expect again.script == tidied.script and again.growth == 0
}

const all_steps: List<Step> = [:keep(:a), :keep(:b), :remove(:a), :remove(:b), :add(:a), :add(:b)]

test "the rules hold for every script of up to six steps" {
  for size in 0..=6 {
    for number in 0..all_steps.size.pow(size) {
      case = case_of(
        List.filled_by(size, i => all_steps[number / all_steps.size.pow(i) % all_steps.size])
      )
      case.expect_rules([0], 0)
      case.expect_rules([1, 0, 2, -1, 1], 2)
    }
  }
}

test "the rules hold for long scripts and any scores" (seed: u64) {
  var rng = random.new(seed)

  // Drawing the steps from a lopsided pool gives long runs.
  pool = all_steps + List.filled(rng.below(30), Step.keep(:a))
  steps = List.filled_by(rng.below(150), _ => pool[rng.below(pool.size)])
  values = List.filled_by(1 + rng.below(12), _ => i32(rng.below(7) - 3))
  case_of(steps).expect_rules(values, rng.below(5))
}
