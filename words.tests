test "no letter hides the start of a character that goes on past it" {
  // These are the kinds of character that depend on more than the two Chars at a boundary.
  (first, rest, next) =
    each(("क\u{94d}", "", 'ष'), ("क", "\u{94d}", 'ष'), ("👩", "\u{200d}", '🚀'), ("🇺", "🇺", '🇦'))
  for code in 0..=0x10ffff {
    letter = Char.of(u32(code)) else continue
    if not unicode.is_letter(letter) { continue }

    behind = "{first}{letter}{rest}"
    is_inside = unicode.grapheme_start("{behind}{next}", behind.size) < behind.size
    expect Window { behind: behind.char_list(), ahead: [next] }.is_inside_grapheme() == is_inside
  }
}
