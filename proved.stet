// Laws about the package as its users see it. This file is only here for its proofs.
//
// `stet prove` takes this file, the demo, each script, and any module that none of them imports as
// a program. It lists the loops of a generic function that one of those doesn't call as "Not
// proved", though it proves them for the others. So that such a line always means something, this
// file imports every public module, and each program calls `from_edits`, `tidy` and `pieces`.

must be proved

import ./indented
import ./prose
import ./readable { Budget, Change, Score }

// Stands for any score and any cut rule at all, by looking their answers up in arbitrary tables.
pub data Tables {
  before: List<Score>,
  after: List<Score>,
  cuts_before: List<Bool>,
  cuts_after: List<Bool>,
}

// The default only makes this answer for tables of any size.
fn Tables.score(self, is_before: Bool, at: Size) -> Score {
  (if is_before { @before.get(at) } else { @after.get(at) }) else 0
}

fn Tables.allows(self, is_before: Bool, at: Size) -> Bool {
  (if is_before { @cuts_before.get(at) } else { @cuts_after.get(at) }) else true
}

pub fn tidy_with(
  before: [Int],
  after: [Int],
  script: [Change],
  tables: Tables,
  limit: Size,
  budget: Budget?,
) -> readable.Tidied {
  claim never panics

  readable.tidy(
    before,
    after,
    script,
    (items, at) => tables.score(items == before, at),
    limit,
    (items, at) => tables.allows(items == before, at),
    budget,
  )
}

// This passes no cut rule, and not one that allows every cut, so that laws cover `tidy`'s default.
pub fn tidy_with_no_cut_rule(
  before: [Int],
  after: [Int],
  script: [Change],
  tables: Tables,
  limit: Size,
  budget: Budget?,
) -> readable.Tidied {
  claim never panics

  readable.tidy(
    before,
    after,
    script,
    (items, at) => tables.score(items == before, at),
    limit,
    budget: budget,
  )
}

// This asks the rule itself, and not what `tidy` remembers of it.
pub fn no_change_cuts_where_the_rule_forbids(
  before: [Int],
  after: [Int],
  script: [Change],
  tables: Tables,
  limit: Size,
  budget: Budget?,
) -> Bool {
  claim result

  tidied = tidy_with(before, after, script, tables, limit, budget) catch _ { return true }
  for change in tidied.script {
    for at in [change.start, change.end] {
      if 0 < at.before < before.size and not tables.allows(true, at.before) { return false }
      if 0 < at.after < after.size and not tables.allows(after == before, at.after) { return false }
    }
  }

  true
}

// With no cut rule nothing is widened, so only swallowing makes a script grow.
pub fn growth_is_limited_with_no_cut_rule(
  before: [Int],
  after: [Int],
  script: [Change],
  tables: Tables,
  limit: Size,
  budget: Budget?,
) -> Bool {
  claim result

  tidied = tidy_with_no_cut_rule(before, after, script, tables, limit, budget) catch _ {
    return true
  }

  if budget is some(most) and tidied.growth > most { return false }
  i128(tidied.growth) <= 2 * i128(limit) * (script.size - tidied.script.size)
}

pub fn tidying_twice_changes_nothing(
  before: [Int],
  after: [Int],
  script: [Change],
  tables: Tables,
  limit: Size,
  budget: Budget?,
) -> Bool {
  claim result

  once = tidy_with(before, after, script, tables, limit, budget) catch _ { return true }
  twice = tidy_with(before, after, once.script, tables, limit, budget) catch _ { return false }
  twice.script == once.script and twice.growth == 0
}

// With no cut rule, the growth is what swallowing costs. A budget of less than twice the limit also
// lowers the limit, and it's only tested that this changes nothing here.
pub fn enough_budget_changes_nothing(
  before: [Int],
  after: [Int],
  script: [Change],
  tables: Tables,
  limit: Size,
  budget: Budget,
) -> Bool {
  claim result

  free = tidy_with_no_cut_rule(before, after, script, tables, limit, none) catch _ { return true }

  held = tidy_with_no_cut_rule(before, after, script, tables, limit, budget) catch _ {
    return false
  }

  budget < free.growth or budget < 2 * limit or held.script == free.script
}

// Carries out the tidied script, keeping the items of `before` wherever it has no change.
pub fn tidied_script_rebuilds_after(
  before: [Int],
  after: [Int],
  script: [Change],
  tables: Tables,
  limit: Size,
  budget: Budget?,
) -> Bool {
  claim result

  tidied = tidy_with(before, after, script, tables, limit, budget) catch _ { return true }
  var rebuilt = List<Int>(), done = readable.Position { before: 0, after: 0 }
  for index, change in tidied.script {
    invariant if index == 0 {
      done.before == 0 and done.after == 0
    } else {
      done == tidied.script[index - 1].end
    }

    invariant rebuilt == after[..done.after]

    rebuilt.extend(before[done.before..change.start.before])
    rebuilt.extend(after[change.start.after..change.end.after])
    done = change.end
  }

  rebuilt + before[done.before..] == after
}

// What one call returns is never refused by the next.
pub fn accepted_steps_can_be_tidied_and_shown(
  before: [Int],
  after: [Int],
  edits: [readable.Edit],
  tables: Tables,
  limit: Size,
  budget: Budget?,
) -> Bool {
  claim result

  script = readable.from_edits(before, after, edits) catch _ { return true }
  tidied = tidy_with(before, after, script, tables, limit, budget) catch _ { return false }
  _ = readable.pieces(before, after, tidied.script) catch _ { return false }
  true
}

// The laws about `tidy` suppose that its score and its cut rule finish and don't panic. The
// ready-made ones do.
pub fn ready_made_scores_answer(chars: [Char], texts: [Str], at: Size) {
  claim never panics
  claim terminates

  if at <= chars.size { _ = prose.by_char(chars, at) }
  if at <= texts.size {
    _ = prose.by_token(texts, at)
    _ = indented.by_line(texts, at)
  }
}

pub fn ready_made_cut_rules_answer(chars: [Char], texts: [Str], at: Size) {
  claim never panics
  claim terminates

  if at <= chars.size {
    _ = prose.whole_characters_by_char(chars, at)
    _ = prose.whole_words_by_char(chars, at)
  }

  if at <= texts.size {
    _ = prose.whole_characters_by_token(texts, at)
    _ = prose.whole_words_by_token(texts, at)
  }
}

// A slide goes by the total for a change's ends, so it never takes an insertion or a removal from
// between words to where one end is inside a word, however good its other end would be.
pub proof fn cutting_a_word_scores_less_by_char(
  chars: [Char],
  start: Size,
  end: Size,
  inside: Size,
  other: Size,
) {
  require start <= chars.size and end <= chars.size and inside <= chars.size and other <= chars.size
  require prose.whole_words_by_char(chars, start) and prose.whole_words_by_char(chars, end)
  require not prose.whole_words_by_char(chars, inside)

  claim prose.by_char(chars, inside) + prose.by_char(chars, other)
    < prose.by_char(chars, start) + prose.by_char(chars, end)
}

pub proof fn cutting_a_word_scores_less_by_token(
  tokens: [Str],
  start: Size,
  end: Size,
  inside: Size,
  other: Size,
) {
  require start <= tokens.size and end <= tokens.size
  require inside <= tokens.size and other <= tokens.size
  require prose.whole_words_by_token(tokens, start) and prose.whole_words_by_token(tokens, end)
  require not prose.whole_words_by_token(tokens, inside)

  claim prose.by_token(tokens, inside) + prose.by_token(tokens, other)
    < prose.by_token(tokens, start) + prose.by_token(tokens, end)
}
