// Tidies an edit script for people to read. It slides changes to natural boundaries, joins
// neighbors, and swallows coincidental matches. The modules prose and indented have scores for it.
//
//     script = readable.from_diff(diff.items(before, after))
//     tidied = readable.tidy(before, after, script, prose.by_char)
//     for piece in readable.pieces(before, after, tidied.script) { draw(piece) }

pub module

part script, boundaries, slide, merge, convert, rules, convert_rules, proofs/progress

import diff

// `growth` is how many more items the tidied script removes and adds than the given one did.
pub data Tidied { script: List<Change>, growth: Int }

// Returns a script that makes the same edit as `script`, and is easier to read. It fails if
// `script` doesn't turn `before` into `after`.
//
// `score(items, at)` rates the boundary just before `items[at]`. It's called once for each boundary
// of each sequence, from 0 to `items.size`. `swallow_up_to` is the number of items in the longest
// match that may be swallowed, so with 0 the script never grows.
pub fn tidy<T: Equal>(
  before: [T],
  after: [T],
  script: [Change],
  score: fn([T], Size) -> Score,
  swallow_up_to: Size = 3,
) -> Tidied fails InvalidScript {
  spec given = Sequences { before, after }

  claim succeeds == given.is_correct(script)
  claim if succeeds { given.is_correct(result.script) }
  claim if succeeds {
    given.is_tidy(given.scores(score), result.script, swallow_up_to)
  }

  claim if succeeds and given.is_tidy(given.scores(score), script, swallow_up_to) {
    result.script == script
  }

  claim if succeeds {
    result.growth == edited_items(result.script) - edited_items(script)
  }

  // A reader is never shown more changes, and each one that's saved costs at most one tiny match.
  claim if succeeds {
    result.script.size <= script.size
      and 0 <= result.growth <= 2 * swallow_up_to * (script.size - result.script.size)
  }

  claim if succeeds and given.scores(score).are_all_natural() { result.growth == 0 }

  claim terminates

  sequences = Sequences { before, after }
  sequences.validate(script)

  tidied = sequences.settle(sequences.scores(score), script, swallow_up_to)
  Tidied { script: tidied, growth: sequences.length(tidied) - sequences.length(script) }
}

// Improves a script until that changes nothing, since one improvement can make room for another.
fn Sequences.settle<T: Equal>(
  self,
  scores: Scores,
  script: [Change],
  swallow_up_to: Size,
) -> List<Change> {
  proved require @is_correct(script) and @is_covered_by(scores)
  claim @is_correct(result) and @is_tidy(scores, result, swallow_up_to)
  claim if @is_tidy(scores, script, swallow_up_to) { result == script }
  claim only_grew(script, result, scores.swallow_cost(swallow_up_to))
  claim terminates

  var current = copy script
  while @improved(scores, current, swallow_up_to) is some(better) {
    decreases (current.size, scores.total_slack(current))

    current = better
  }

  current
}

// Returns the result of the first pass that changes the script, or none if it's tidy.
fn Sequences.improved<T: Equal>(
  self,
  scores: Scores,
  script: [Change],
  swallow_up_to: Size,
) -> List<Change>? {
  proved require @is_correct(script) and @is_covered_by(scores)
  claim if result is some(better) {
    @is_correct(better)
      and scores.is_progress(script, better)
      and only_grew(script, better, scores.swallow_cost(swallow_up_to))
  }

  claim (result is none) == @is_tidy(scores, script, swallow_up_to)

  normalized = @merge_all(scores, script, :touching)
  if normalized.size < script.size { return normalized }

  slid = @slide_all(scores, script)
  if slid != script { return slid }

  joined = @merge_all(scores, script, :reachable)
  if joined.size < script.size { return joined }

  // This comes last, because it's the only pass that makes the script longer.
  swallowed = @merge_all(scores, script, :around_stray(swallow_up_to))
  if swallowed.size < script.size { return swallowed }

  none
}
