// Scores and cut rules for prose, to pass to `readable.tidy`. The edges of paragraphs, lines and
// sentences are natural. Of the other boundaries, those between words are the least awkward.

pub module

part prose_cuts

import unicode
import ./readable { Score }

// A start beats the matching end, so that a change takes the space after it and not the one before.
table Boundary       | score: Score {
  text_edge          | 100
  paragraph_start    | 80
  line_start         | 60
  sentence_start     | 50
  line_end           | 20
  sentence_end       | 10
  clause_start       | -10
  word_start         | -20
  word_end           | -30
  beside_punctuation | -50
  inside_word        | -250
  inside_character   | -1000
}

// How many characters on each side of a boundary may be looked at. It keeps a long run of spaces or
// flags from being read again for each boundary in it.
const context_size = 16

const byte_order_mark = '\u{feff}'
const zero_width_space = '\u{200b}'

// Scores the boundary before `chars[at]`, in a text that's compared by characters.
pub fn by_char(chars: [Char], at: Size) -> Score {
  require at <= chars.size
  claim suits_cut(result, whole_words_by_char(chars, at))

  boundary(chars[..at].last_items(context_size), chars[at..].first_items(context_size)).score
}

// Scores the boundary before `tokens[at]`, in a text that's been cut into words, graphemes or
// lines. The tokens have to include the text's spaces and line endings.
pub fn by_token(tokens: [Str], at: Size) -> Score {
  require at <= tokens.size
  claim suits_cut(result, whole_words_by_token(tokens, at))

  (chars, middle) = chars_around(tokens, at)
  by_char(chars, middle)
}

// Whether a score is one of those for a cut between words, or one of those for a cut inside a word.
spec fn suits_cut(score: Score, is_between_words: Bool) -> Bool {
  if is_between_words {
    Boundary.beside_punctuation.score <= score <= Boundary.text_edge.score
  } else {
    score <= Boundary.inside_word.score
  }
}

fn boundary(behind: [Char], ahead: [Char]) -> Boundary {
  previous = behind.last() else return :text_edge
  next = ahead.first() else return :text_edge
  if continues_character(behind, next) { return :inside_character }
  if continues_word(behind, ahead) { return :inside_word }
  if behind.size == 1 and previous == byte_order_mark { return :text_edge }

  words = trim_end(behind, is_space)
  if previous == '\n' {
    follows_blank_line = behind[words.size..].count(c => c == '\n') > 1
    return if follows_blank_line and not is_line_break(next) {
      :paragraph_start
    } else {
      :line_start
    }
  }

  if is_line_break(next) { return :line_end }

  stop = trim_end(words, is_closer).last() else ' '
  if is_space(next) {
    return if ends_sentence(stop) { :sentence_end } else { :word_end }
  }

  if is_space(previous)
      or (needs_no_space(stop) and not is_closer(next) and not needs_no_space(next)) {
    if ends_sentence(stop) { return :sentence_start }
    return if ends_clause(stop) { :clause_start } else { :word_start }
  }

  // This takes in all else that's neither a word nor a space, such as a symbol or a control.
  :beside_punctuation
}

fn trim_end(chars: [Char], is_trimmed: fn(Char) -> Bool) -> [Char] {
  last = chars.find_last_where(c => not is_trimmed(c)) else return chars[..0]
  chars[..last + 1]
}

// Whether `next` is part of the character that a reader sees just before it, as an accent is, or
// the second half of a flag.
fn continues_character(behind: [Char], next: Char) -> Bool {
  // This halves the time for English. Two printable ASCII characters are never one.
  if behind.last() is some(' '..='~') and next is ' '..='~' { return false }

  start = behind.find_last_where(hides_earlier_chars) else 0
  var text = ""
  text.reserve(4 * (context_size + 1))
  for c in behind[start..] { text.push_char(c) }
  at = text.size
  text.push_char(next)
  unicode.grapheme_start(text, at) < at
}

// Whether nothing before `c` can change where a later grapheme starts. That's so of every letter
// but two Japanese sound marks, which act as accents do.
fn hides_earlier_chars(c: Char) -> Bool {
  unicode.is_letter(c) and c is not '\u{ff9e}' | '\u{ff9f}'
}

fn is_space(c: Char) -> Bool { c.is_space() or c == zero_width_space }
fn is_line_break(c: Char) -> Bool { c is '\n' | '\r' }

fn is_closer(c: Char) -> Bool {
  c is '"' | '\'' | ')' | ']' | '”' | '’' | '»' | '」' | '』' | '）'
}

fn ends_sentence(c: Char) -> Bool { c is '.' | '!' | '?' | '…' | '؟' | '।' | '。' | '！' | '？' }
fn ends_clause(c: Char) -> Bool { c is ',' | ';' | ':' | '،' | '、' | '，' | '；' | '：' }
fn needs_no_space(c: Char) -> Bool { c is '。' | '！' | '？' | '、' | '，' | '；' | '：' }
