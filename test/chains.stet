// Tidies long scripts in which each change can only be improved once its neighbor has been. Going
// over the whole script again for each link of such a chain would take quadratic time.

import readable { Edit }
import readable/prose

const count = 50_000

// Far more than any of these takes, and less than quadratic work would.
const time_limit = 5s

type Problem = too_slow(Text) | wrong_text(Text)
type Setting = plain | whole_words | budget

// Two texts, and the steps that turn the first into the second.
data Example { before: List<Char> = [], after: List<Char> = [], edits: List<Edit> = [] }

// In "a [red]<blue> hat", red is removed and blue is added.
fn parse(marked: Str) -> Example {
  var example = Example {}, step = Edit.keep(1)
  for c in marked.chars {
    match c {
      '[' => step = :remove(1)
      '<' => step = :add(1)
      ']' | '>' => step = :keep(1)
      else => {
        if step is not :add(_) { example.before.push(c) }
        if step is not :remove(_) { example.after.push(c) }
        example.edits.push(step)
      }
    }
  }

  example
}

// Tidies a script in which each of `parts` is repeated many times, before the next one starts.
// It does so with no cut rule, with whole words, and with a budget that's often too small.
fn check(parts: [Str], opening: Str = "", closing: Str = "") {
  name = parts.join(" and then ")
  middle = parts.map(repeated => repeated.repeat(count)).join("")
  Example { before, after, edits } = parse("{opening}{middle}{closing}")
  script = readable.from_edits(before, after, edits)

  for setting in Setting.all {
    start = Clock.monotonic()
    tidied = match setting {
      :plain => readable.tidy(before, after, script, prose.by_char)
      :whole_words =>
        readable.tidy(before, after, script, prose.by_char, cut_rule: prose.whole_words_by_char)
      :budget => readable.tidy(before, after, script, prose.by_char, budget: count)
    }

    if Clock.monotonic() - start > time_limit { fail Problem.too_slow(name) }

    shown = readable.pieces(before, after, tidied.script)
      .flat_map(piece => if piece is :kept(chars) | :added(chars) { chars } else { [] })
    if shown != after { fail Problem.wrong_text(name) }
  }
}

// Every text of up to `size` characters, of which each is a letter, a space or a line break.
fn texts_up_to(size: Size) -> List<Text> {
  var texts: List<Text> = [""]
  for _ in 0..size {
    texts = [Text("")] + texts.flat_map(rest => ["a{rest}", " {rest}", "\n{rest}"])
  }

  texts
}

fn main() {
  check(["0< 00>"])

  // Every small insertion and removal, made all along a text.
  for text in texts_up_to(3) {
    check(["a<{text}>"])
    check(["a[{text}]"])
    check(["aa<a{text}>"], opening: "b")
  }

  // A random search found these. Their links are slides, and then joins and swallows too.
  check(["..[a a]<.>[ ...][.]"])
  check(["[a]", "a[aabb]"], opening: "[bbbb]b", closing: "a[aaba]")
  check(["[b]<b>bb", "[aaa][bab]bbaa"], opening: "[abab]<bb>[a]")
  check(["\n<\n\n\n>bb[bb\n]<b><\nbbb>[\na]<b><\n>", "aa\nb[b]"], opening: "[\n]", closing: "<b\n>")

  // Two chains that are far apart advance in the same passes.
  check(["0< 00>", "We left. <We ate. >Go on. ", "0< 00>"])
}
