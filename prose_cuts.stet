// Cut rules for prose, to pass to `readable.tidy`. Each says whether a change may start or finish
// at the boundary before `chars[at]` or `tokens[at]`.

part of prose

// Forbids a cut inside a grapheme, such as a flag, a letter with its accents, or CR LF.
pub fn whole_characters_by_char(chars: [Char], at: Size) -> Bool {
  require at <= chars.size

  next = chars.get(at) else return true
  not continues_character(chars[..at].last_items(context_size), next)
}

// Gives what `whole_characters_by_char` does for the same place in the joined text.
pub fn whole_characters_by_token(tokens: [Str], at: Size) -> Bool {
  require at <= tokens.size

  (chars, middle) = chars_around(tokens, at)
  whole_characters_by_char(chars, middle)
}

// The part of the joined text that a rule may look at, and where the boundary is in it.
fn chars_around(tokens: [Str], at: Size) -> (List<Char>, Size) {
  require at <= tokens.size
  claim result.1 <= result.0.size

  var chars = List<Char>()
  chars.reserve(2 * context_size)
  for token in reverse tokens[..at].last_items(context_size) {
    if chars.size >= context_size { break }

    // The tokens come last first, so each is turned round, and then all of them together.
    start = chars.size
    for c in token.last_bytes(4 * context_size).chars { chars.push(c) }
    chars[start..].reverse()
  }

  chars.reverse()
  middle = chars.size
  for token in tokens[at..].first_items(context_size) {
    for c in token.chars {
      if chars.size - middle == context_size { return (chars, middle) }
      chars.push(c)
    }
  }

  (chars, middle)
}
