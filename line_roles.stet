// Tells the lines that close a block, or start its next branch, from all others. NOTES.md has the
// rules as a table.

import unicode

// - `:branch` finishes the block above it and starts the next, as `else:` and `} else {` do.
// - `:closer` only finishes it, as `}` and `end if` do.
pub type Role = statement | branch | closer

pub fn role_of(line: Str) -> Role {
  text = line.trim()
  if starts_with_closing_mark(text) {
    if text.starts_with("}") and text.ends_with("\{") { :branch } else { :closer }
  } else if starts_with_branch_word(text) {
    :branch
  } else if starts_with_closing_word(text) {
    :closer
  } else {
    :statement
  }
}

fn starts_with_closing_mark(text: Str) -> Bool {
  text.get(0) is some('}' | ')' | ']') or text.starts_with("</")
}

const branch_words: List<Text> = ["else", "elif", "except", "finally"]

fn starts_with_branch_word(text: Str) -> Bool {
  branch_words.any(word => text.strip_prefix(word) is some(rest) and ends_branch_word(rest))
}

fn ends_branch_word(rest: Str) -> Bool {
  rest.is_empty() or rest[0] is ' ' | '\t' | ':' | '(' | '{'
}

// `else` is here for a line such as `else;` or `else#note`, which isn't taken for a branch but
// still finishes the block above. `end` isn't here, since it alone may be in any letter case.
const closing_words: List<Text> = ["fi", "done", "esac", "else"]

// What `end` may name, as in `end if` or `endif`.
const block_kinds: List<Text> = [
  "if", "for", "foreach", "while", "do", "loop", "case", "select", "function", "sub", "module",
]

fn starts_with_closing_word(text: Str) -> Bool {
  if after_prefix_no_case(text, "end") is some(rest) {
    return is_trailer(rest) or names_block(rest)
  }

  if text.strip_prefix("#endif") is some(rest) { return ends_name(rest) }
  closing_words.any(word => text.strip_prefix(word) is some(rest) and is_trailer(rest))
}

fn names_block(after_end: Str) -> Bool {
  text = after_end.trim_start()
  block_kinds.any(kind => after_prefix_no_case(text, kind) is some(rest) and ends_name(rest))
}

// Whether what comes before `rest` is a whole name, and not just the start of a longer one.
fn ends_name(rest: Str) -> Bool {
  not rest.first_chars(1).chars.any(c => c == '_' or unicode.is_letter(c) or unicode.is_digit(c))
}

// Whether `rest` may follow a closing word. Before anything else, as in `end = 5` or `done()`, the
// word is just a name.
fn is_trailer(rest: Str) -> Bool {
  rest.is_empty() or is_punctuation(rest) or is_comment(rest) or is_redirection_or_pipe(rest)
}

fn is_punctuation(rest: Str) -> Bool {
  rest.trim_start().get(0) is some(')' | ']' | '}' | ',' | ';')
}

// `--` needs a space on one side, since `end--` counts down.
fn is_comment(rest: Str) -> Bool {
  text = rest.trim_start()
  note = text.strip_prefix("--") else return text.starts_with("#")
  starts_with_space(rest) or starts_with_space(note)
}

// Bash's redirections that may begin with a number, and then all of its redirections and pipes.
const numbered_operators: List<Text> = [
  "<", ">", ">|", ">>", "<<", "<<-", "<<<", "<&", ">&", "<&-", ">&-", "<>",
]

const shell_operators: List<Text> = numbered_operators + ["&>", "&>>", "|", "|&"]

const operator_signs = ascii_set("<>|&=-")
const digits = ascii_set("0123456789")

fn is_redirection_or_pipe(rest: Str) -> Bool {
  text = rest.trim_start()
  if starts_with_operator(text, shell_operators) { return true }

  // A number needs a space before it, since `done2` is a name.
  starts_with_space(rest)
    and starts_with_operator(text.trim_start_chars(digits), numbered_operators)
}

// The operator is read to its end, so that `>=`, `<-` and `||` aren't taken for `>`, `<` and `|`.
fn starts_with_operator(text: Str, operators: [Text]) -> Bool {
  operator = text.first_bytes(text.bytes.skip(0, operator_signs))
  operators.any(known => known == operator)
}

fn starts_with_space(text: Str) -> Bool { text.get(0) is some(' ' | '\t') }

fn after_prefix_no_case(text: Str, prefix: Str) -> Str? {
  start = text.first_bytes(prefix.size)
  if start.equals_no_case_ascii(prefix) { text[start.size..] } else { none }
}
