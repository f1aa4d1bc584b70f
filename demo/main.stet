// A program that uses the package. It shows some edits as their sources give them, and tidied.

import diff
import readable { Change, Edit }
import readable/indented
import readable/prose

fn marked_prose(before: [Char], after: [Char], script: [Change]) -> Text {
  var marked = ""
  for piece in readable.pieces(before, after, script) {
    marked.add(match piece {
      :kept(chars) => text_of(chars)
      :removed(chars) => "[-{text_of(chars)}-]"
      :added(chars) => "[+{text_of(chars)}+]"
    })
  }

  // A script from `from_diff` has a change for each character, which would each get brackets.
  marked.replace("-][-", "").replace("+][+", "")
}

fn text_of(chars: [Char]) -> Text {
  var text = ""
  for c in chars { text.push_char(c) }
  text
}

fn show_prose(old_text: Str, new_text: Str) {
  before = old_text.char_list()
  after = new_text.char_list()
  show_tidied(before, after, readable.from_diff(diff.items(before, after)))
}

// Some sources, such as an editor, give the steps that were taken.
fn show_steps(old_text: Str, new_text: Str, steps: [Edit]) {
  before = old_text.char_list()
  after = new_text.char_list()
  show_tidied(before, after, readable.from_edits(before, after, steps))
}

fn show_tidied(before: [Char], after: [Char], script: [Change]) {
  tidied = readable.tidy(before, after, script, prose.by_char)

  Console.print("found:  {marked_prose(before, after, script)}")
  Console.print("tidied: {marked_prose(before, after, tidied.script)}")
  Console.print("{tidied.growth} characters longer\n")
}

fn marked_lines(before: [Str], after: [Str], script: [Change]) -> List<Text> {
  readable.pieces(before, after, script).flat_map(piece => match piece {
    :kept(lines) => lines.map(line => "  {line}")
    :removed(lines) => lines.map(line => "- {line}")
    :added(lines) => lines.map(line => "+ {line}")
  })
}

fn show_code(old_text: Str, new_text: Str) {
  before = old_text.lines()
  after = new_text.lines()
  script = readable.from_diff(diff.items(before, after))
  tidied = readable.tidy(before, after, script, indented.by_line)

  Console.print("found:\n{marked_lines(before, after, script).join("\n")}")
  Console.print("tidied:\n{marked_lines(before, after, tidied.script).join("\n")}")
  Console.print("{tidied.growth} lines longer")
}

fn main() {
  show_prose("We ate. We left.", "We ate. We laughed. We left.")
  show_prose("A quick fox.", "A tired fox.")
  show_steps("The cat.", "The cow and the cat.", [:keep(5), :add(12), :keep(3)])
  show_code("@cached\ndef area(): ...", "@cached\ndef width(): ...\n\n@cached\ndef area(): ...")
}
