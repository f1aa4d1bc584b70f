// Scores and cut rules for prose, to pass to `readable.tidy`. The edges of paragraphs, lines and
// sentences are natural. Of the other boundaries, those between words are the least awkward.

pub module

part prose_cuts

import ./readable { Score }
import ./words { Window, chars_around, window_at }

// A start beats the matching end, so that a change takes the space after it and not the one before.
table Boundary       | score: Score {
  text_edge          | 100
  paragraph_start    | 80
  line_start         | 60
  sentence_start     | 50
  line_end           | 20
  sentence_end       | 10
  clause_start       | -10
  word_start         | -20
  word_end           | -30
  beside_punctuation | -50
  inside_word        | -250
  inside_character   | -1000
}

const byte_order_mark = '\u{feff}'
const zero_width_space = '\u{200b}'

// Scores the boundary before `chars[at]`, in a text that's compared by characters.
pub fn by_char(chars: [Char], at: Size) -> Score {
  require at <= chars.size
  claim suits_cut(result, whole_words_by_char(chars, at))

  boundary(window_at(chars, at)).score
}

// Scores the boundary before `tokens[at]`, in a text that's been cut into words, graphemes or
// lines. The tokens have to include the text's spaces and line endings.
pub fn by_token(tokens: [Str], at: Size) -> Score {
  require at <= tokens.size
  claim suits_cut(result, whole_words_by_token(tokens, at))

  (chars, middle) = chars_around(tokens, at)
  by_char(chars, middle)
}

// Whether a score is one of those for a cut between words, or one of those for a cut inside a word.
spec fn suits_cut(score: Score, is_between_words: Bool) -> Bool {
  if is_between_words {
    Boundary.beside_punctuation.score <= score <= Boundary.text_edge.score
  } else {
    score <= Boundary.inside_word.score
  }
}

fn boundary(window: Window) -> Boundary {
  Window { behind, ahead } = window
  previous = behind.last() else return :text_edge
  next = ahead.first() else return :text_edge
  if window.is_inside_grapheme() { return :inside_character }
  if window.is_inside_word() { return :inside_word }
  if window.follows_first_char() and previous == byte_order_mark { return :text_edge }

  unspaced = trim_end(behind, is_space)
  if previous == '\n' {
    follows_blank_line = behind[unspaced.size..].count(c => c == '\n') > 1
    return if follows_blank_line and not is_line_break(next) {
      :paragraph_start
    } else {
      :line_start
    }
  }

  if is_line_break(next) { return :line_end }

  stop = trim_end(unspaced, is_closer).last() else ' '
  if is_space(next) {
    return if ends_sentence(stop) { :sentence_end } else { :word_end }
  }

  if is_space(previous)
      or (needs_no_space(stop) and not is_closer(next) and not needs_no_space(next)) {
    if ends_sentence(stop) { return :sentence_start }
    return if ends_clause(stop) { :clause_start } else { :word_start }
  }

  // This takes in all else that's neither a word nor a space, such as a symbol or a control.
  :beside_punctuation
}

fn trim_end(chars: [Char], is_trimmed: fn(Char) -> Bool) -> [Char] {
  last = chars.find_last_where(c => not is_trimmed(c)) else return chars[..0]
  chars[..last + 1]
}

fn is_space(c: Char) -> Bool { c.is_space() or c == zero_width_space }
fn is_line_break(c: Char) -> Bool { c is '\n' | '\r' }

fn is_closer(c: Char) -> Bool {
  c is '"' | '\'' | ')' | ']' | '”' | '’' | '»' | '」' | '』' | '）'
}

fn ends_sentence(c: Char) -> Bool { c is '.' | '!' | '?' | '…' | '؟' | '।' | '。' | '！' | '？' }
fn ends_clause(c: Char) -> Bool { c is ',' | ';' | ':' | '،' | '、' | '，' | '；' | '：' }
fn needs_no_space(c: Char) -> Bool { c is '。' | '！' | '？' | '、' | '，' | '；' | '：' }
