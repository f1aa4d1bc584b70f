// Laws about the package as its users see it. This file is only here for its proofs.
//
// `stet prove` takes this file, the demo, each script, and any module that none of them imports as
// a program. It lists the loops of a generic function that one of those doesn't call as "Not
// proved", though it proves them for the others. So that such a line always means something, this
// file imports every public module, and each program calls `from_edits`, `tidy` and `pieces`.

must be proved

import ./indented
import ./prose
import ./readable { Change, Score }

// Stands for any score at all, by looking its answers up in two arbitrary tables.
pub data ScoreTables { before: List<Score>, after: List<Score> }

// The default only makes this answer for tables of any size.
fn ScoreTables.score(self, is_before: Bool, at: Size) -> Score {
  (if is_before { @before.get(at) } else { @after.get(at) }) else 0
}

pub fn tidy_with(
  before: [Int],
  after: [Int],
  script: [Change],
  tables: ScoreTables,
  limit: Size,
) -> readable.Tidied {
  claim never panics

  readable.tidy(before, after, script, (items, at) => tables.score(items == before, at), limit)
}

pub fn tidying_twice_changes_nothing(
  before: [Int],
  after: [Int],
  script: [Change],
  tables: ScoreTables,
  limit: Size,
) -> Bool {
  claim result

  once = tidy_with(before, after, script, tables, limit) catch _ { return true }
  twice = tidy_with(before, after, once.script, tables, limit) catch _ { return false }
  twice.script == once.script and twice.growth == 0
}

// Carries out the tidied script, keeping the items of `before` wherever it has no change.
pub fn tidied_script_rebuilds_after(
  before: [Int],
  after: [Int],
  script: [Change],
  tables: ScoreTables,
  limit: Size,
) -> Bool {
  claim result

  tidied = tidy_with(before, after, script, tables, limit) catch _ { return true }
  var rebuilt = List<Int>(), done = readable.Position { before: 0, after: 0 }
  for index, change in tidied.script {
    invariant if index == 0 {
      done.before == 0 and done.after == 0
    } else {
      done == tidied.script[index - 1].end
    }

    invariant rebuilt == after[..done.after]

    rebuilt.extend(before[done.before..change.start.before])
    rebuilt.extend(after[change.start.after..change.end.after])
    done = change.end
  }

  rebuilt + before[done.before..] == after
}

// What one call returns is never refused by the next.
pub fn accepted_steps_can_be_tidied_and_shown(
  before: [Int],
  after: [Int],
  edits: [readable.Edit],
  tables: ScoreTables,
  limit: Size,
) -> Bool {
  claim result

  script = readable.from_edits(before, after, edits) catch _ { return true }
  tidied = tidy_with(before, after, script, tables, limit) catch _ { return false }
  _ = readable.pieces(before, after, tidied.script) catch _ { return false }
  true
}

// The laws about `tidy` suppose that its score finishes and doesn't panic. The ready-made ones do.
pub fn ready_made_scores_answer(chars: [Char], texts: [Str], at: Size) {
  claim never panics
  claim terminates

  if at <= chars.size { _ = prose.by_char(chars, at) }
  if at <= texts.size {
    _ = prose.by_token(texts, at)
    _ = indented.by_line(texts, at)
  }
}
