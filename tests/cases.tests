// Generated scripts and settings to tidy them with, and a plain way to judge a position in one.
import random
import readable { Budget, Change, Position, Score, Tidied, tidy }

// With two letters, changes can often slide.
pub type Letter = a | b
type Step = keep(Letter) | remove(Letter) | add(Letter)

const all_steps: List<Step> = [:keep(:a), :keep(:b), :remove(:a), :remove(:b), :add(:a), :add(:b)]

pub data Case { before: List<Letter> = [], after: List<Letter> = [], script: List<Change> = [] }

fn Case.end(self) -> Position { Position { before: @before.size, after: @after.size } }

fn case_of(steps: [Step]) -> Case {
  var case = Case {}
  for step in steps {
    start = case.end()
    if step is :keep(letter) | :remove(letter) { case.before.push(letter) }
    if step is :keep(letter) | :add(letter) { case.after.push(letter) }
    if step is not :keep(_) { case.script.push(Change { start, end: case.end() }) }
  }

  case
}

// Every script of at most this many steps.
pub fn all_up_to(most: Size) -> List<Case> {
  var all = List<Case>()
  for size in 0..=most { all.append(all_of_size(size)) }
  all
}

fn all_of_size(size: Size) -> List<Case> {
  List.filled_by(
    all_steps.size.pow(size),
    number => case_of(
      List.filled_by(size, i => all_steps[number / all_steps.size.pow(i) % all_steps.size])
    ),
  )
}

pub fn draw(edit rng: random.Rng) -> Case {
  // Drawing the steps from a lopsided pool gives long runs.
  pool = all_steps + List.filled(rng.below(30), Step.keep(:a))
  case_of(List.filled_by(rng.below(150), _ => pool[rng.below(pool.size)]))
}

// Values for `arbitrary_score`.
pub fn draw_values(edit rng: random.Rng) -> List<Score> {
  List.filled_by(1 + rng.below(12), _ => i32(rng.below(7) - 3))
}

// A score with no sense to it, which has many ties and differs between the two sequences.
pub fn arbitrary_score(items: [Letter], at: Size, values: [Score]) -> Score {
  values[(at + items.size + Int(items.get(at) is some(:a))) % values.size]
}

// Answers for `arbitrary_rule`, from nearly all yes to all no.
pub fn draw_answers(edit rng: random.Rng) -> List<Bool> {
  refusals = 1 + rng.below(6)
  List.filled_by(1 + rng.below(12), _ => rng.below(6) >= refusals)
}

// A cut rule with no sense to it, which differs between the two sequences, and may forbid their
// ends.
pub fn arbitrary_rule(items: [Letter], at: Size, answers: [Bool]) -> Bool {
  answers[(at + items.size / 2 + Int(items.get(at - 1) is some(:b))) % answers.size]
}

// `values` are for `arbitrary_score`, and `answers` are for `arbitrary_rule`. With no answers,
// there's no cut rule.
pub data Settings {
  values: List<Score>,
  limit: Size,
  answers: List<Bool>? = none,
  budget: Budget? = none,
}

// A score and a limit, with no cut rule and no budget.
pub fn draw_settings(edit rng: random.Rng) -> Settings {
  Settings { values: draw_values(edit rng), limit: rng.below(5) }
}

// Where there's no cut rule or no budget, this relies on `tidy`'s own default.
pub fn Case.tidied(self, settings: Settings) -> Tidied {
  Case { before, after, script } = self
  Settings { values, limit, answers, budget } = settings
  score = arbitrary_score(_, _, values)
  rule = answers.map(given => arbitrary_rule(_, _, given))
  match (rule, budget) {
    (none, none) => tidy(before, after, script, score, limit)
    (none, some(most)) => tidy(before, after, script, score, limit, budget: most)
    (some(cut_rule), none) => tidy(before, after, script, score, limit, cut_rule)
    (some(cut_rule), some(most)) => tidy(before, after, script, score, limit, cut_rule, most)
  }
}

pub fn Case.may_cut(self, at: Position, settings: Settings) -> Bool {
  answers = settings.answers else return true
  (at.before == 0 or at.before == @before.size or arbitrary_rule(@before, at.before, answers))
    and (at.after == 0 or at.after == @after.size or arbitrary_rule(@after, at.after, answers))
}

pub fn Case.is_clean(self, change: Change, settings: Settings) -> Bool {
  @may_cut(change.start, settings) and @may_cut(change.end, settings)
}

pub fn shifted(change: Change, shift: Int) -> Change {
  Change { start: stepped(change.start, shift), end: stepped(change.end, shift) }
}

pub fn stepped(at: Position, shift: Int) -> Position {
  Position { before: at.before + shift, after: at.after + shift }
}

// The score of one side of a change once it's moved, or none if it would leave other items behind.
fn moved_score(items: [Letter], start: Int, end: Int, shift: Int, values: [Score]) -> Int? {
  if start == end { return 0 }
  if items[..start] + items[end..] != items[..start + shift] + items[end + shift..] { return none }
  Int(arbitrary_score(items, start + shift, values)) + arbitrary_score(items, end + shift, values)
}

pub fn Case.score_at(self, change: Change, shift: Int, values: [Score]) -> Int? {
  removed = try moved_score(@before, change.start.before, change.end.before, shift, values)
  added = try moved_score(@after, change.start.after, change.end.after, shift, values)
  removed + added
}
