// Tidies an edit script for people to read.

pub module

part script, merge

// `growth` is how many more items the tidied script removes and adds than the given one did.
pub data Tidied { script: List<Change>, growth: Int }

// Returns a script that makes the same edit as `script`, and is easier to read. It fails if
// `script` doesn't turn `before` into `after`.
pub fn tidy<T: Equal>(before: [T], after: [T], script: [Change]) -> Tidied fails InvalidScript {
  claim succeeds == Sequences { before, after }.is_correct(script)
  claim if succeeds { Sequences { before, after }.is_correct(result.script) }
  claim if succeeds {
    result.growth == edited_items(result.script) - edited_items(script)
  }

  sequences = Sequences { before, after }
  sequences.validate(script)

  tidied = sequences.join_touching(script)
  Tidied { script: tidied, growth: length(tidied) - length(script) }
}
