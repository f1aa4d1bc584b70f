// Cut rules for prose, to pass to `readable.tidy`. Each says whether a change may start or finish
// at the boundary before `chars[at]` or `tokens[at]`.

part of prose

// Forbids a cut inside a grapheme, such as a flag, a letter with its accents, or CR LF.
pub fn whole_characters_by_char(chars: [Char], at: Size) -> Bool {
  require at <= chars.size

  not window_at(chars, at).is_inside_grapheme()
}

// Gives what `whole_characters_by_char` does for the same place in the joined text.
pub fn whole_characters_by_token(tokens: [Str], at: Size) -> Bool {
  require at <= tokens.size

  (chars, middle) = chars_around(tokens, at)
  whole_characters_by_char(chars, middle)
}

// Forbids a cut inside a grapheme or a word. A word is a run of letters, digits and underscores,
// which goes on across an apostrophe between two letters, as in "can't", and across a comma or a
// full stop between two digits, as in "1,250.00".
pub fn whole_words_by_char(chars: [Char], at: Size) -> Bool {
  require at <= chars.size

  // Most boundaries are inside a word, so asking that first saves a search for a grapheme.
  window = window_at(chars, at)
  not window.is_inside_word() and not window.is_inside_grapheme()
}

// Gives what `whole_words_by_char` does for the same place in the joined text.
pub fn whole_words_by_token(tokens: [Str], at: Size) -> Bool {
  require at <= tokens.size

  (chars, middle) = chars_around(tokens, at)
  whole_words_by_char(chars, middle)
}
