// The ready-made cut rules.
import random
import readable { Change, Position }
import unicode
import readable/prose
import ./marks { flat, tidied }

test "a change that cuts a character takes in the rest of it, and then stays as it is" {
  (marked, whole, growth) = each(
    ("🇫[🇷]<🇮>", "[🇫🇷]<🇫🇮>", 2),
    ("one[\r]\ntwo", "one[\r\n]<\n>two", 2),
    ("cafe<\u{301}>s", "caf[e]<e\u{301}>s", 2),
    ("c[a]<u>t", "c[a]<u>t", 0),
  )
  expect tidied(marked, prose.by_char, cut_rule: prose.whole_characters_by_char) == (whole, growth)
  expect tidied(whole, prose.by_char, cut_rule: prose.whole_characters_by_char) == (whole, 0)
}

// Checks what a text is tidied to with whole words, and that it then stays as it is.
fn expect_whole_words(marked: Str, whole: Str, growth: Int, swallow_up_to: Size? = none) {
  expect tidied(marked, prose.by_char, swallow_up_to, prose.whole_words_by_char)
    == (Text(whole), growth)
  expect tidied(whole, prose.by_char, swallow_up_to, prose.whole_words_by_char) == (Text(whole), 0)
}

test "a change that cuts a word takes in the rest of it, whatever the limit on swallowing" {
  marked = "She went to the st[ore]<ation>."
  expect_whole_words(marked, "She went to the [store]<station>.", 4, swallow_up_to: each(0, 3))
  expect tidied(marked, prose.by_char) == (marked, 0)
}

test "a wasteful script isn't shortened, with whole words or without" {
  marked = each("The [cat]<car> sat.", "The [cat]<cat> sat.")
  expect_whole_words(marked, marked, 0)
  expect tidied(marked, prose.by_char) == (marked, 0)
}

test "an insertion is widened if it cuts a word of either text" {
  expect_whole_words("It is <im>possible.", "It is [possible]<impossible>.", 16)
  expect_whole_words("a foot< >ball", "a [football]<foot ball>", 16)
  expect_whole_words("I can<'t> go.", "I [can]<can't> go.", 6)
}

test "an amount is one word, and a date is three" {
  expect_whole_words(
    "Pay $1,[2]<7>50.00 by 2026-0[3]<8>-15.",
    "Pay $[1,250.00]<1,750.00> by 2026-[03]<08>-15.",
    16,
  )
}

test "an amount is one word by tokens too" {
  before: List<Str> = ["$", "1", ",", "250", ".", "00"]
  after: List<Str> = ["$", "1", ",", "750", ".", "00"]
  script = readable.from_edits(before, after, [:keep(3), :remove(1), :add(1), :keep(2)])
  once = readable.tidy(before, after, script, prose.by_token, cut_rule: prose.whole_words_by_token)
  amount = Change { start: Position { before: 1, after: 1 }, end: Position { before: 6, after: 6 } }
  expect once.script == [amount] and once.growth == 8

  twice =
    readable.tidy(before, after, once.script, prose.by_token, cut_rule: prose.whole_words_by_token)
  expect twice.script == [amount] and twice.growth == 0
}

test "nothing is widened that sliding and joining can make clean" {
  expect_whole_words("We ate. We l<augh>e<d. We le>ft.", "We ate. <We laughed. >We left.", 0)
}

test "changes in one word become one" {
  expect_whole_words("[un]<re>load[ed]<ing> it", "[unloaded]<reloading> it", 8)
}

test "tidying goes on after the widening" {
  marked = "The ca[t]<r> st[e]<o>ps."
  expect_whole_words(marked, "The [cat steps]<car stops>.", 14)
  expect_whole_words(marked, "The [cat]<car> [steps]<stops>.", 12, swallow_up_to: 0)
}

test "a join that would cut an amount is refused" {
  marked = "Pay <1,500 or >1<%> now."
  expect_whole_words(marked, marked, 0, swallow_up_to: 0)
  expect tidied(marked, prose.by_char, swallow_up_to: 0) == (marked, 0)

  // With a score that knows nothing of amounts, it's the rule alone that refuses.
  expect tidied(marked, flat, swallow_up_to: 0, cut_rule: prose.whole_words_by_char) == (marked, 0)
  expect tidied(marked, flat, swallow_up_to: 0) == ("Pay 1<,500 or 1%> now.", 0)
}

// Puts a bar at each place inside a text where whole words allows a cut.
fn cut_into_words(text: Str) -> Text {
  chars = text.char_list()
  var cut = ""
  for at, c in chars {
    if at > 0 and prose.whole_words_by_char(chars, at) { cut.push('|') }
    cut.push_char(c)
  }

  cut
}

test cut_into_words {
  "well-known  x_1"            => "well|-|known| | |x_1"
  "can't won’t"                => "can't| |won’t"
  "rock'n'roll"                => "rock'n'roll"
  "'tis dogs' a''b"            => "'|tis| |dogs|'| |a|'|'|b"
  "90's a'1 _'a"               => "90|'|s| |a|'|1| |_|'|a"
  "$1,250.00."                 => "$|1,250.00|."
  "1..2 e.g 1,a"               => "1|.|.|2| |e|.|g| |1|,|a"
  "٣,١٤ x²"                    => "٣,١٤| |x|²"
  "слово, 雨だ。今"            => "слово|,| |雨だ|。|今"
  "नमस्ते जी"                    => "नमस्ते| |जी"
  "e\u{301}'\u{301}s \u{301}a" => "e\u{301}'\u{301}s| \u{301}|a"
  "🇫🇷🇫🇮a\r\n"                  => "🇫🇷|🇫🇮|a|\r\n"
}

// Chars of each kind that words or graphemes treat differently. U+0600 and U+0D4E join the Char
// after them, and only the second is a letter. U+0E33 is a letter that joins the one before it.
const alphabet =
  "aaé雨1٣_''’,,..- \r\n²\u{301}\u{200d}🇫👩ℹक\u{94d}\u{93e}\u{600}\u{d4e}\u{e33}한\u{1112}\u{11ab}"

fn draw_text(edit rng: random.Rng, size: Size) -> List<Char> {
  // A few kinds at a time make their rare meetings common.
  all = alphabet.char_list()
  few = List.filled_by(1 + rng.below(6), _ => all[rng.below(all.size)])
  List.filled_by(size, _ => few[rng.below(few.size)])
}

// How many Chars come before each grapheme, and before the end.
fn grapheme_edges(chars: [Char]) -> List<Int> {
  var edges: List<Int> = [0]
  text = marks.text_of(chars)
  for grapheme in unicode.graphemes(text) {
    edges.push(edges[edges.size - 1] + grapheme.char_count())
  }

  edges
}

fn allowed(chars: [Char], rule: fn([Char], Size) -> Bool) -> List<Int> {
  List.filled_by(chars.size + 1, at => Int(at)).filter(at => rule(chars, at))
}

test "whole characters allows exactly the cuts between graphemes" (seed: u64) {
  var rng = random.new(seed)
  for _ in 0..50 {
    chars = draw_text(edit rng, rng.below(17))
    expect allowed(chars, prose.whole_characters_by_char) == grapheme_edges(chars)
  }
}

// A plain version of whole words. It marks the graphemes that are in a word, with the whole text in
// view, and then allows a cut unless both sides are marked.
fn word_edges(chars: [Char]) -> List<Int> {
  edges = grapheme_edges(chars)
  firsts = [' '] + edges[..edges.size - 1].map(at => chars[at]) + [' ']
  var in_word = firsts.map(c => unicode.is_letter(c) or unicode.is_digit(c) or c == '_')
  for i in 1..firsts.size - 1 {
    sides = [firsts[i - 1], firsts[i + 1]]
    if firsts[i] is '\'' | '’' and sides.all(unicode.is_letter) { in_word[i] = true }
    if firsts[i] is ',' | '.' and sides.all(unicode.is_digit) { in_word[i] = true }
  }

  var found = List<Int>()
  for i, at in edges {
    if not (in_word[i] and in_word[i + 1]) { found.push(at) }
  }

  found
}

test "whole words allows exactly the cuts between graphemes that aren't in one word" (seed: u64) {
  var rng = random.new(seed)
  for _ in 0..50 {
    chars = draw_text(edit rng, rng.below(17))
    expect allowed(chars, prose.whole_words_by_char) == word_edges(chars)
  }
}

test "with no cut rule, a change between words is never slid into one" (seed: u64) {
  var rng = random.new(seed)
  for _ in 0..50 {
    // The text ends as the change starts, so that the change has room to slide.
    drawn = draw_text(edit rng, 12)
    start = rng.below(4)
    end = start + 1 + rng.below(8)
    long = drawn[..end] + drawn[start..end].first_items(rng.below(5))
    short = long[..start] + long[end..]
    edges = word_edges(long)
    if not edges.has(start) or not edges.has(end) { continue }

    (kept, rest) = (readable.Edit.keep(start), readable.Edit.keep(long.size - end))
    adding = readable.from_edits(short, long, [kept, :add(end - start), rest])
    added = readable.tidy(short, long, adding, prose.by_char).script[0]
    expect edges.has(added.start.after) and edges.has(added.end.after)

    removing = readable.from_edits(long, short, [kept, :remove(end - start), rest])
    removed = readable.tidy(long, short, removing, prose.by_char).script[0]
    expect edges.has(removed.start.before) and edges.has(removed.end.before)
  }
}

test "a word is whole however long it is" {
  chars = each("ab", "e\u{301}", "1,", "l’", "雨").repeat(100).char_list()
  expect allowed(chars[..99], prose.whole_words_by_char) == [0, 99]
}

test "in a row of flags, the first eight are kept whole, and a cut between two is always allowed" {
  chars = "🇺🇦".repeat(12).char_list()
  for at in 0..=chars.size {
    expect prose.whole_characters_by_char(chars, at) == (at % 2 == 0 or at > 16)
  }
}

// Cuts a text into tokens, both short and long.
fn draw_tokens(edit rng: random.Rng, chars: [Char]) -> List<Text> {
  longest = if rng.below(2) == 0 { 2 } else { 80 }
  var tokens = List<Text>(), done = 0
  while done < chars.size {
    token = chars[done..].first_items(1 + rng.below(longest))
    tokens.push(marks.text_of(token))
    done += token.size
  }

  tokens
}

test "a rule gives the same answer by token as by character" (seed: u64) {
  var rng = random.new(seed)
  for _ in 0..10 {
    chars = draw_text(edit rng, rng.below(150))
    texts = draw_tokens(edit rng, chars)
    tokens = texts.map(text => text[..])
    for at in 0..=tokens.size {
      place = tokens[..at].sum(token => token.char_count())
      expect prose.whole_characters_by_token(tokens, at)
        == prose.whole_characters_by_char(chars, place)
      expect prose.whole_words_by_token(tokens, at) == prose.whole_words_by_char(chars, place)
    }
  }
}

test "an empty token isn't taken for the edge of the text" {
  expect not prose.whole_characters_by_token(["\r", "", "", "\n"], each(1..=3))
  expect prose.whole_characters_by_token(["", "\u{301}", ""], each(0..=3))
  expect not prose.whole_words_by_token(["can", "", "'", "", "t"], each(1..=4))
}
