import readable
import ./marks

fn tidied(marked: Str) -> Text {
  example = marks.parse(marked)
  example.marked(readable.tidy(example.before, example.after, example.script).script)
}

test "changes that touch become one, with the removal first" {
  expect tidied("<d>[c]<o>[a][t]<g>s") == "[cat]<dog>s"
}

test "empty changes are dropped" {
  example = marks.parse("[]a<>b[]")
  result = readable.tidy(example.before, example.after, example.script)
  expect result.script.is_empty() and result.growth == 0
}

test "an incorrect script is refused" {
  expect readable.tidy("cat".bytes, "cut".bytes, []) fails :mismatch(_)
}
