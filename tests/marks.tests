// A notation for two texts and a script between them: "a [red]<blue> hat" replaces red with blue.
import readable { Change, Position }

pub data Example { before: List<Char> = [], after: List<Char> = [], script: List<Change> = [] }

fn Example.end(self) -> Position { Position { before: @before.size, after: @after.size } }

// Each pair of brackets becomes a change of its own.
pub fn parse(marked: Str) -> Example {
  var example = Example {}, start = Position { before: 0, after: 0 }, bracket: Char? = none
  for c in marked.chars {
    match c {
      '[' | '<' => {
        start = example.end()
        bracket = c
      }
      ']' | '>' => {
        example.script.push(Change { start, end: example.end() })
        bracket = none
      }
      else => {
        if bracket is not some('<') { example.before.push(c) }
        if bracket is not some('[') { example.after.push(c) }
      }
    }
  }

  example
}

pub fn Example.marked(self, script: [Change]) -> Text {
  var marked = "", done = 0
  for change in script {
    marked.add(text_of(@before[done..change.start.before]))
    removed = text_of(@before[change.start.before..change.end.before])
    added = text_of(@after[change.start.after..change.end.after])
    if removed != "" { marked.add("[{removed}]") }
    if added != "" { marked.add("<{added}>") }
    done = change.end.before
  }

  marked + text_of(@before[done..])
}

pub fn text_of(chars: [Char]) -> Text { chars.map(c => "{c}").join("") }
