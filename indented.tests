import ./readable { Change, Position }

test boundary {
  "    pass", "def b():"   => :after_block
  "}\r\n", "next()\r\n"    => :after_block
  "  end", "end"           => :between_closers
  "a()", "end = 5"         => :between_siblings
  "  \ta()", "        b()" => :between_siblings
  "if a:", "\tb()"         => :after_header
  "  <p>Hi</p>", "</div>"  => :before_closer
  "  a()", "else:"         => :before_closer
}

test "a deeper boundary scores less, but depth never makes one awkward" {
  deep = " ".repeat(500) + "a"
  expect by_line(["a", "b"], 1) > by_line([" a", " b"], 1)
  expect by_line([deep[..], deep[..]], 1) > 0
}

test "a text of blank lines has only natural boundaries" {
  lines = List<Str>.filled(50, "")
  expect by_line(lines, each(0..=50)) > 0
}

// Tidies a diff whose lines start with a space, - or +, and returns the new first column.
fn tidied_marks(rows: [Str]) -> Text {
  var before = List<Str>(), after = List<Str>(), script = List<Change>()
  for row in rows {
    start = Position { before: before.size, after: after.size }
    if row[0] != '+' { before.push(row[1..]) }
    if row[0] != '-' { after.push(row[1..]) }
    end = Position { before: before.size, after: after.size }
    if row[0] != ' ' { script.push(Change { start, end }) }
  }

  var marks = "", done = 0
  for change in readable.tidy(before, after, script, by_line).script {
    marks.add(" ".repeat(change.start.before - done))
    marks.add("-".repeat(change.removed_count()) + "+".repeat(change.added_count()))
    done = change.end.before
  }

  marks + " ".repeat(before.size - done)
}

test "a new function gets its own closing brace" {
  expect tidied_marks([" f \{", "   1", "+}", "+", "+g \{", "+  2", " }"]) == "   ++++"
}

test "a new first method gets its own decorator" {
  rows: List<Str> = [
    " class A:", "   @cached", "+  def b():", "+    1", "+", "+  @cached", "   def a():",
  ]
  expect tidied_marks(rows) == " ++++  "
}

test "a blank line between functions beats one inside a function" {
  rows: List<Str> = [
    " def a():", "   1", " ", "-  return", "-", "-def b():", "-  2", "-", "   return", " ", " c",
  ]
  expect tidied_marks(rows) == "     ----- "
}

test "a removed list item goes whole, with no blank lines to help" {
  rows: List<Str> = [" [", "   \{", "-    1", "-  },", "-  \{", "     2", "   },", " ]"]
  expect tidied_marks(rows) == " ---    "
}

test "a new last method isn't merged with an edit just above it" {
  rows: List<Str> = [
    " A \{",
    "   f \{",
    "-    1",
    "+    2",
    "   }",
    "+",
    "+  g \{",
    "+    3",
    "+  }",
    " }",
  ]
  expect tidied_marks(rows) == "  -+ ++++ "
}

test "a brace between two rewrites is swallowed, but a statement isn't" {
  expect tidied_marks(["-  a", "+  b", " }", "-c", "+d"]) == "---+++"
  expect tidied_marks(["-a", "+b", " keep()", "-c", "+d"]) == "-+ -+"
}
