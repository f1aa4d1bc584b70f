// What a grapheme and a word are. The prose scores and the prose cut rules both ask here, so they
// always agree.

import unicode

// How many Chars on each side of a boundary may be looked at. It keeps a long run of spaces or
// flags from being read again for each boundary in it.
const context_size = 16

// A Char takes at most 4 bytes in UTF-8, so `context_bytes` always hold `context_size` Chars.
const max_char_bytes = 4
const context_bytes = max_char_bytes * context_size

// The Chars that may be looked at on each side of a boundary. A side has fewer than `context_size`
// only if the text has no more.
pub data Window { behind: [Char], ahead: [Char] }

// The window around the boundary before `chars[at]`.
pub fn window_at(chars: [Char], at: Size) -> Window {
  require at <= chars.size

  Window {
    behind: chars[..at].last_items(context_size),
    ahead: chars[at..].first_items(context_size),
  }
}

// Whether the boundary comes just after the text's first Char. If the text had any before that one,
// the window would have them too.
pub fn Window.follows_first_char(self) -> Bool { @behind.size == 1 }

// Whether the next Char is part of the character that a reader sees just before it, as an accent
// is, or the second half of a flag.
pub fn Window.is_inside_grapheme(self) -> Bool {
  next = @ahead.first() else return false

  // This halves the time for English. Two printable ASCII characters are never one.
  if @behind.last() is some(' '..='~') and next is ' '..='~' { return false }

  continues_grapheme(@behind, next)
}

// This is apart from the quick test above, so that the test is small enough to be inlined.
fn continues_grapheme(behind: [Char], next: Char) -> Bool {
  start = behind.find_last_where(hides_earlier_chars) else 0
  var text = ""
  text.reserve(context_bytes + max_char_bytes)
  for c in behind[start..] { text.push_char(c) }
  at = text.size
  text.push_char(next)
  unicode.grapheme_start(text, at) < at
}

// Whether nothing before `c` can change where a later grapheme starts. That's so of every letter
// but two Japanese sound marks, which act as accents do.
fn hides_earlier_chars(c: Char) -> Bool {
  unicode.is_letter(c) and c is not '\u{ff9e}' | '\u{ff9f}'
}

// What a grapheme can be to a word. It goes by the grapheme's first Char.
type Kind = letter | digit | underscore | apostrophe | separator | other

fn kind_of(first: Char) -> Kind {
  match first {
    '_' => :underscore
    '\'' | '’' => :apostrophe
    ',' | '.' => :separator
    _ if unicode.is_letter(first) => :letter
    _ if unicode.is_digit(first) => :digit
    else => :other
  }
}

// Whether the graphemes on each side of the boundary are in one word.
pub fn Window.is_inside_word(self) -> Bool {
  next = kind_of(@ahead.first() else return false)
  if next == :other { return false }

  (previous, earlier) = last_grapheme(@behind)
  match (previous, next) {
    (:letter | :digit | :underscore, :letter | :digit | :underscore) => true
    (:letter, :apostrophe) | (:digit, :separator) => second_grapheme(@ahead) == previous
    (:apostrophe, :letter) | (:separator, :digit) => last_grapheme(earlier).0 == next
    else => false
  }
}

// The kind of the last grapheme, and the Chars that come before it.
fn last_grapheme(chars: [Char]) -> (Kind, [Char]) {
  for at in reverse 0..chars.size {
    if not window_at(chars, at).is_inside_grapheme() { return (kind_of(chars[at]), chars[..at]) }
  }

  (:other, chars)
}

fn second_grapheme(chars: [Char]) -> Kind {
  for at in 1..chars.size {
    if not window_at(chars, at).is_inside_grapheme() { return kind_of(chars[at]) }
  }

  :other
}

// The part of the joined text that a score or a rule may look at, and where the boundary is in it.
// It reads at most `context_size` tokens on each side, so empty ones can leave a side short.
pub fn chars_around(tokens: [Str], at: Size) -> (List<Char>, Size) {
  require at <= tokens.size
  claim result.1 <= result.0.size

  // The last token that's read may add a Char for each of its bytes to a side that's nearly full.
  // This is room for those and for one Char ahead, so the list seldom has to grow.
  var chars = List<Char>()
  chars.reserve(context_size + context_bytes)
  for token in reverse tokens[..at].last_items(context_size) {
    if chars.size >= context_size { break }

    // The tokens come last first, so each is turned round, and then all of them together.
    start = chars.size
    for c in token.last_bytes(context_bytes).chars { chars.push(c) }
    chars[start..].reverse()
  }

  chars.reverse()
  middle = chars.size
  for token in tokens[at..].first_items(context_size) {
    for c in token.chars {
      chars.push(c)

      // Nothing looks past the next Char unless that's a mark which a word may go on across.
      needed = if kind_of(chars[middle]) is :apostrophe | :separator { context_size } else { 1 }
      if chars.size - middle >= needed { return (chars, middle) }
    }
  }

  (chars, middle)
}
