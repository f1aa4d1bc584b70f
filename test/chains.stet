// Tidies long scripts in which each change can only be improved once its neighbor has been. Going
// over the whole script again for each link of such a chain would take quadratic time.

import readable { Edit }
import readable/prose

const count = 20_000

// About a hundred times what any of these takes, and less than quadratic work would.
const time_limit = 5s

type Problem = too_slow(Text) | wrong_text(Text)

// Two texts, and the steps that turn the first into the second.
data Example { before: List<Char> = [], after: List<Char> = [], edits: List<Edit> = [] }

// In "a [red]<blue> hat", red is removed and blue is added.
fn parse(marked: Str) -> Example {
  var example = Example {}, step = Edit.keep(1)
  for c in marked.chars {
    match c {
      '[' => step = :remove(1)
      '<' => step = :add(1)
      ']' | '>' => step = :keep(1)
      else => {
        if step is not :add(_) { example.before.push(c) }
        if step is not :remove(_) { example.after.push(c) }
        example.edits.push(step)
      }
    }
  }

  example
}

// Tidies the parts one after another, each repeated many times.
fn check(parts: [Str]) {
  name = parts.join(" and then ")
  Example { before, after, edits } = parse(parts.map(each => each.repeat(count)).join(""))
  script = readable.from_edits(before, after, edits)

  start = Clock.monotonic()
  tidied = readable.tidy(before, after, script, prose.by_char)
  if Clock.monotonic() - start > time_limit { fail Problem.too_slow(name) }

  shown = readable.pieces(before, after, tidied.script)
    .flat_map(piece => if piece is :kept(chars) | :added(chars) { chars } else { [] })
  if shown != after { fail Problem.wrong_text(name) }
}

fn main() { check(["0< 00>"]) }
