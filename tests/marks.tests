// A notation for two texts and a script between them: "a [red]<blue> hat" replaces red with blue.
import readable { Budget, Change, Position, Score, tidy }

pub data Example { before: List<Char> = [], after: List<Char> = [], script: List<Change> = [] }

fn Example.end(self) -> Position { Position { before: @before.size, after: @after.size } }

// Each pair of brackets becomes a change of its own.
pub fn parse(marked: Str) -> Example {
  var example = Example {}, start = Position { before: 0, after: 0 }, bracket: Char? = none
  for c in marked.chars {
    match c {
      '[' | '<' => {
        start = example.end()
        bracket = c
      }
      ']' | '>' => {
        example.script.push(Change { start, end: example.end() })
        bracket = none
      }
      else => {
        if bracket is not some('<') { example.before.push(c) }
        if bracket is not some('[') { example.after.push(c) }
      }
    }
  }

  example
}

pub fn Example.marked(self, script: [Change]) -> Text {
  var marked = "", done = 0
  for change in script {
    marked.add(text_of(@before[done..change.start.before]))
    removed = text_of(@before[change.start.before..change.end.before])
    added = text_of(@after[change.start.after..change.end.after])
    if removed != "" { marked.add("[{removed}]") }
    if added != "" { marked.add("<{added}>") }
    done = change.end.before
  }

  marked + text_of(@before[done..])
}

pub fn text_of(chars: [Char]) -> Text { chars.map(c => "{c}").join("") }

// Tidies a marked text, and returns it marked again, with its growth. A setting that isn't given
// here isn't given to `tidy` either, so that the test relies on `tidy`'s own default.
pub fn tidied(
  marked: Str,
  score: fn([Char], Size) -> Score,
  swallow_up_to: Size? = none,
  cut_rule: (fn([Char], Size) -> Bool)? = none,
  budget: Budget? = none,
) -> (Text, Int) {
  example = parse(marked)
  Example { before, after, script } = example
  result = match (swallow_up_to, cut_rule, budget) {
    (none, none, none) => tidy(before, after, script, score)
    (none, none, some(most)) => tidy(before, after, script, score, budget: most)
    (none, some(rule), none) => tidy(before, after, script, score, cut_rule: rule)
    (none, some(rule), some(most)) =>
      tidy(before, after, script, score, cut_rule: rule, budget: most)
    (some(limit), none, none) => tidy(before, after, script, score, limit)
    (some(limit), none, some(most)) => tidy(before, after, script, score, limit, budget: most)
    (some(limit), some(rule), none) => tidy(before, after, script, score, limit, rule)
    (some(limit), some(rule), some(most)) => tidy(before, after, script, score, limit, rule, most)
  }

  (example.marked(result.script), result.growth)
}

// A score that leaves every boundary awkward, and every position tied.
pub fn flat<T>(_items: [T], _at: Size) -> Score { 0 }
