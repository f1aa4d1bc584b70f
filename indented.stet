// A score for code, outlines and other indented text, to pass to `readable.tidy`. It favors blank
// lines and the ends of blocks and branches. Cutting a block from its header or its closing line is
// awkward.

pub module

import unicode
import ./readable { Score }

// How the nearest lines of text above and below a boundary relate.
//
// A new last branch ends before a closer, so `before_branch` alone has to be worth two boundaries
// between siblings. Any more, and a change that lies between closers would slide to a nested
// branch.
table Boundary     | score: Score {
  after_block      | 500
  between_closers  | 200
  before_branch    | 200
  between_siblings | 100
  after_header     | 0
  before_closer    | 0
}

const text_edge_score: Score = 1500

// The first is larger, so that a change takes the blank line after it and not the one before.
const after_blank_bonus: Score = 700
const before_blank_bonus: Score = 600

// Each column of indentation costs a point. The cap keeps depth from outweighing anything else.
const max_depth_penalty = 99

const tab_width = 8

// How many lines are looked at on each side of a boundary. It keeps a long run of blank lines from
// being read again for each boundary in it.
const context_size = 16

// Scores the boundary before `lines[at]`. The lines may have their endings or not.
pub fn by_line(lines: [Str], at: Size) -> Score {
  require at <= lines.size

  if at == 0 or at == lines.size { return text_edge_score }

  above = lines[..at].last_items(context_size).last_where(line => not line.is_blank()) else ""
  below = lines[at..].first_items(context_size).first_where(line => not line.is_blank()) else ""
  bonus = if lines[at].is_blank() {
    before_blank_bonus
  } else if lines[at - 1].is_blank() {
    after_blank_bonus
  } else {
    0
  }

  boundary(above, below).score + bonus - i32(min(indentation(below), max_depth_penalty))
}

fn boundary(above: Str, below: Str) -> Boundary {
  if is_closer(below) {
    if is_closer(above) {
      :between_closers
    } else if starts_branch(below) {
      :before_branch
    } else {
      :before_closer
    }
  } else if indentation(below) > indentation(above) {
    :after_header
  } else if indentation(below) < indentation(above) or is_closer(above) {
    :after_block
  } else {
    :between_siblings
  }
}

fn indentation(line: Str) -> Int {
  var columns = 0
  for byte in line.bytes {
    match byte {
      ' ' => columns += 1
      '\t' => columns += tab_width - columns % tab_width
      else => break
    }
  }

  columns
}

const branch_words: List<Text> = ["else", "elif", "except", "finally"]

const closing_prefixes: List<Text> = ["}", ")", "]", "</"]

const closing_words: List<Text> = ["fi", "done", "esac", "else"]

// What `end` may name, as in `end if` or `endif`.
const block_kinds: List<Text> = [
  "if", "for", "foreach", "while", "do", "loop", "case", "select", "function", "sub", "module",
]

const trailing_marks: List<Text> = [")", "]", "}", ",", ";", "#"]

// A shell's redirections that may begin with a number, and then its others and its pipes.
const numbered_operators: List<Text> = [
  "<", ">", ">|", ">>", "<<", "<<-", "<<<", "<&", ">&", "<&-", ">&-", "<>",
]

const shell_operators: List<Text> = numbered_operators + ["&>", "&>>", "|", "|&"]

const operator_signs = ascii_set("<>|&=-")
const digits = ascii_set("0123456789")

// Whether a line finishes the block above it, or starts that block's next branch.
fn is_closer(line: Str) -> Bool {
  text = line.trim()
  closing_prefixes.any(prefix => text.starts_with(prefix))
    or starts_branch(text)
    or closing_words.any(word => text.strip_prefix(word) is some(rest) and is_trailer(rest))
    or (after_prefix_no_case(text, "end") is some(rest) and (is_trailer(rest) or names_block(rest)))
    or (text.strip_prefix("#endif") is some(rest) and not continues_word(rest))
}

fn starts_branch(line: Str) -> Bool {
  text = line.trim()
  branch_words.any(word => text.strip_prefix(word) is some(rest) and ends_keyword(rest))
    or (text.starts_with("}") and text.ends_with("\{"))
}

fn ends_keyword(rest: Str) -> Bool { rest.is_empty() or rest[0] is ' ' | '\t' | ':' | '(' | '{' }

// Whether `rest` may follow a closing word, as punctuation, a comment, a redirection or a pipe may.
// Before anything else, as in `end = 5` or `done()`, the word is just a name.
fn is_trailer(rest: Str) -> Bool {
  text = rest.trim_start()
  text.is_empty()
    or trailing_marks.any(mark => text.starts_with(mark))
    or starts_with_operator(text, shell_operators)
    or (starts_with_space(rest)
      and starts_with_operator(text.trim_start_chars(digits), numbered_operators))
    or (text.strip_prefix("--") is some(note)
      and (starts_with_space(rest) or starts_with_space(note)))
}

// The operator is read to its end, so that `>=`, `<-` and `||` aren't taken for `>`, `<` and `|`.
fn starts_with_operator(text: Str, operators: [Text]) -> Bool {
  operator = text.first_bytes(text.bytes.skip(0, operator_signs))
  operators.any(known => known == operator)
}

fn starts_with_space(text: Str) -> Bool { text.get(0) is some(' ' | '\t') }

fn names_block(after_end: Str) -> Bool {
  text = after_end.trim_start()
  block_kinds.any(
    kind => after_prefix_no_case(text, kind) is some(rest) and not continues_word(rest)
  )
}

fn continues_word(rest: Str) -> Bool {
  rest.first_chars(1).chars.any(c => c == '_' or unicode.is_letter(c) or unicode.is_digit(c))
}

fn after_prefix_no_case(text: Str, prefix: Str) -> Str? {
  start = text.first_bytes(prefix.size)
  if start.equals_no_case_ascii(prefix) { text[start.size..] } else { none }
}
