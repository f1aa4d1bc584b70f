// The ready-made cut rules.
import random
import readable
import unicode
import readable/prose
import ./marks

fn with_whole_characters(marked: Str) -> (Text, Int) {
  example = marks.parse(marked)
  result = readable.tidy(
    example.before,
    example.after,
    example.script,
    prose.by_char,
    cut_rule: prose.whole_characters_by_char,
  )
  (example.marked(result.script), result.growth)
}

test "a change that cuts a character takes in the rest of it, and then stays as it is" {
  (marked, tidied, growth) = each(
    ("🇫[🇷]<🇮>", "[🇫🇷]<🇫🇮>", 2),
    ("one[\r]\ntwo", "one[\r\n]<\n>two", 2),
    ("cafe<\u{301}>s", "caf[e]<e\u{301}>s", 2),
    ("c[a]<u>t", "c[a]<u>t", 0),
  )
  expect with_whole_characters(marked) == (tidied, growth)
  expect with_whole_characters(tidied) == (tidied, 0)
}

// Chars of each kind that words or graphemes treat differently. U+0600 and U+0D4E join the Char
// after them, and only the second is a letter. U+0E33 is a letter that joins the one before it.
const alphabet =
  "aaé雨1٣_''’,,..- \r\n²\u{301}\u{200d}🇫👩ℹक\u{94d}\u{93e}\u{600}\u{d4e}\u{e33}한\u{1112}\u{11ab}"

fn draw_text(edit rng: random.Rng, size: Size) -> List<Char> {
  // A few kinds at a time make their rare meetings common.
  all = alphabet.char_list()
  few = List.filled_by(1 + rng.below(6), _ => all[rng.below(all.size)])
  List.filled_by(size, _ => few[rng.below(few.size)])
}

// How many Chars come before each grapheme, and before the end.
fn grapheme_edges(chars: [Char]) -> List<Int> {
  var edges: List<Int> = [0]
  text = marks.text_of(chars)
  for grapheme in unicode.graphemes(text) {
    edges.push(edges[edges.size - 1] + grapheme.char_count())
  }

  edges
}

fn allowed(chars: [Char], rule: fn([Char], Size) -> Bool) -> List<Int> {
  List.filled_by(chars.size + 1, at => Int(at)).filter(at => rule(chars, at))
}

test "whole characters allows exactly the cuts between graphemes" (seed: u64) {
  var rng = random.new(seed)
  for _ in 0..50 {
    chars = draw_text(edit rng, rng.below(17))
    expect allowed(chars, prose.whole_characters_by_char) == grapheme_edges(chars)
  }
}

test "in a row of flags, the first eight are kept whole, and a cut between two is always allowed" {
  chars = "🇺🇦".repeat(12).char_list()
  for at in 0..=chars.size {
    expect prose.whole_characters_by_char(chars, at) == (at % 2 == 0 or at > 16)
  }
}

// Cuts a text into tokens, both short and long.
fn draw_tokens(edit rng: random.Rng, chars: [Char]) -> List<Text> {
  longest = if rng.below(2) == 0 { 2 } else { 80 }
  var tokens = List<Text>(), done = 0
  while done < chars.size {
    token = chars[done..].first_items(1 + rng.below(longest))
    tokens.push(marks.text_of(token))
    done += token.size
  }

  tokens
}

test "a rule gives the same answer by token as by character" (seed: u64) {
  var rng = random.new(seed)
  for _ in 0..10 {
    chars = draw_text(edit rng, rng.below(150))
    texts = draw_tokens(edit rng, chars)
    tokens = texts.map(text => text[..])
    for at in 0..=tokens.size {
      place = tokens[..at].sum(token => token.char_count())
      expect prose.whole_characters_by_token(tokens, at)
        == prose.whole_characters_by_char(chars, place)
    }
  }
}

test "an empty token isn't taken for the edge of the text" {
  expect not prose.whole_characters_by_token(["\r", "", "", "\n"], each(1..=3))
  expect prose.whole_characters_by_token(["", "\u{301}", ""], each(0..=3))
}
