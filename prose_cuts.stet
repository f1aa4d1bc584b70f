// Cut rules for prose, to pass to `readable.tidy`. Each says whether a change may start or finish
// at the boundary before `chars[at]` or `tokens[at]`.

part of prose

// Forbids a cut inside a grapheme, such as a flag, a letter with its accents, or CR LF.
pub fn whole_characters_by_char(chars: [Char], at: Size) -> Bool {
  require at <= chars.size

  next = chars.get(at) else return true
  not continues_character(chars[..at].last_items(context_size), next)
}

// Gives what `whole_characters_by_char` does for the same place in the joined text.
pub fn whole_characters_by_token(tokens: [Str], at: Size) -> Bool {
  require at <= tokens.size

  (chars, middle) = chars_around(tokens, at)
  whole_characters_by_char(chars, middle)
}

// Forbids a cut inside a grapheme or a word. A word is a run of letters, digits and underscores,
// which goes on across an apostrophe between two letters, as in "can't", and across a comma or a
// full stop between two digits, as in "1,250.00".
pub fn whole_words_by_char(chars: [Char], at: Size) -> Bool {
  require at <= chars.size

  // Most boundaries are inside a word, so asking that first saves a search for a grapheme.
  behind = chars[..at].last_items(context_size)
  ahead = chars[at..].first_items(context_size)
  not continues_word(behind, ahead) and whole_characters_by_char(chars, at)
}

// Gives what `whole_words_by_char` does for the same place in the joined text.
pub fn whole_words_by_token(tokens: [Str], at: Size) -> Bool {
  require at <= tokens.size

  (chars, middle) = chars_around(tokens, at)
  whole_words_by_char(chars, middle)
}

// What a grapheme can be to a word. It goes by the grapheme's first Char.
type Kind = letter | digit | underscore | apostrophe | separator | other

fn kind_of(first: Char) -> Kind {
  match first {
    '_' => :underscore
    '\'' | '’' => :apostrophe
    ',' | '.' => :separator
    _ if unicode.is_letter(first) => :letter
    _ if unicode.is_digit(first) => :digit
    else => :other
  }
}

// Whether the graphemes on each side of a boundary are in one word.
fn continues_word(behind: [Char], ahead: [Char]) -> Bool {
  next = kind_of(ahead.first() else return false)
  if next == :other { return false }

  (previous, earlier) = last_grapheme(behind)
  match (previous, next) {
    (:letter | :digit | :underscore, :letter | :digit | :underscore) => true
    (:letter, :apostrophe) | (:digit, :separator) => second_grapheme(ahead) == previous
    (:apostrophe, :letter) | (:separator, :digit) => last_grapheme(earlier).0 == next
    else => false
  }
}

// The kind of the last grapheme, and the Chars that come before it.
fn last_grapheme(chars: [Char]) -> (Kind, [Char]) {
  for at in reverse 0..chars.size {
    if whole_characters_by_char(chars, at) { return (kind_of(chars[at]), chars[..at]) }
  }

  (:other, chars)
}

fn second_grapheme(chars: [Char]) -> Kind {
  for at in 1..chars.size {
    if whole_characters_by_char(chars, at) { return kind_of(chars[at]) }
  }

  :other
}

// The part of the joined text that a score or a rule may look at, and where the boundary is in it.
fn chars_around(tokens: [Str], at: Size) -> (List<Char>, Size) {
  require at <= tokens.size
  claim result.1 <= result.0.size

  var chars = List<Char>()
  chars.reserve(5 * context_size)
  for token in reverse tokens[..at].last_items(context_size) {
    if chars.size >= context_size { break }

    // The tokens come last first, so each is turned round, and then all of them together.
    start = chars.size
    for c in token.last_bytes(4 * context_size).chars { chars.push(c) }
    chars[start..].reverse()
  }

  chars.reverse()
  middle = chars.size
  for token in tokens[at..].first_items(context_size) {
    for c in token.chars {
      chars.push(c)

      // Neither looks past the next Char unless that's a mark which a word may go on across.
      needed = if kind_of(chars[middle]) is :apostrophe | :separator { context_size } else { 1 }
      if chars.size - middle >= needed { return (chars, middle) }
    }
  }

  (chars, middle)
}
