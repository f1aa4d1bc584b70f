import random
import unicode
import ./readable { Change, Position }
import ./tests/marks { tidied }

fn boundary_at_bar(text: Str) -> Boundary {
  (behind, _) = text.cut('|')
  boundary(window_at(text.replace("|", "").char_list(), behind.char_count()))
}

test boundary_at_bar {
  "|"                  => :text_edge
  "|Go"                => :text_edge
  "Go|"                => :text_edge
  "Go.\n\n|Now"        => :paragraph_start
  "Go.\r\n \r\n|  Now" => :paragraph_start
  "Go.\n\n|\nNow"      => :line_start
  "\n\n|Now"           => :paragraph_start
  "Go\n|now"           => :line_start
  "Go|\r\nnow"         => :line_end
  "“Go!”  |Now"        => :sentence_start
  "行く。|今"          => :sentence_start
  "「行く。|」"        => :beside_punctuation
  "Go.| Now"           => :sentence_end
  "Go, |now"           => :clause_start
  "Go |now"            => :word_start
  "Go| now"            => :word_end
  "e.|g"               => :beside_punctuation
  "x|²"                => :beside_punctuation
  "❤\u{fe0f}|you"      => :beside_punctuation
  "3.|14"              => :inside_word
  "can|'t"             => :inside_word
  "do|_it"             => :inside_word
  "caf|é"              => :inside_word
  "cafe|\u{301}"       => :inside_character
  "Go\r|\n"            => :inside_character
  "👍|\u{1f3fd}"       => :inside_character
  "👩\u{200d}|🚀"      => :inside_character
  "👩|\u{200d}🚀"      => :inside_character
  "👍|\u{1f3fb}"       => :inside_character
  "👍|\u{1f3ff}"       => :inside_character
  "क|\u{93e}"          => :inside_character
  "1|\u{20e3}"         => :inside_character
}

fn score_at_bar(text: Str) -> Score {
  (behind, _) = text.cut('|')
  by_char(text.replace("|", "").char_list(), behind.char_count())
}

// One boundary of each kind, from the best to the worst.
const natural: List<Text> = ["Go|", "Go\n\n|Now", "Go\n|now", "Go. |Now", "Go|\nnow", "Go.| Now"]
const between_words: List<Text> = ["Go, |now", "Go |now", "Go| now", "Go|-kart"]
const in_word = "G|o"
const in_character = "e|\u{301}"

test "each kind of boundary scores more than the next" {
  scores = (natural + between_words + [in_word, in_character]).map(text => score_at_bar(text))
  expect scores.size == Boundary.all.size
  for i in 1..scores.size { expect scores[i - 1] > scores[i] }
}

test "only the edges of the text, and of paragraphs, lines and sentences, are natural" {
  for text in natural { expect score_at_bar(text) > 0 }
  for text in between_words + [in_word, in_character] { expect score_at_bar(text) <= 0 }
}

test "a good boundary at one end never makes up for cutting a word or a character at the other" {
  best = score_at_bar(natural[0])
  for text in between_words { expect best + score_at_bar(in_word) < 2 * score_at_bar(text) }
  expect best + score_at_bar(in_character) < 2 * score_at_bar(in_word)
}

test "each mark that ends a sentence or a clause is known" {
  for mark in ".!?…؟।。！？".chars { expect boundary_at_bar("Go{mark} |Now") == :sentence_start }
  for mark in ",;:،、，；：".chars { expect boundary_at_bar("Go{mark} |now") == :clause_start }
}

test "a sentence may end inside quotes or brackets" {
  for closer in `"')]”’»」』）`.chars {
    expect boundary_at_bar("Go.{closer}| Now") == :sentence_end
    expect boundary_at_bar("Go.{closer} |Now") == :sentence_start
    expect boundary_at_bar("Go{closer} |now") == :word_start
  }
}

test "Chinese and Japanese marks need no space after them" {
  for mark in "。！？".chars { expect boundary_at_bar("行く{mark}|今") == :sentence_start }
  for mark in "、，；：".chars { expect boundary_at_bar("行く{mark}|今") == :clause_start }
  expect boundary_at_bar("行く！|？") == :beside_punctuation
}

test "only the 16 characters before a boundary count" {
  expect score_after_spaces(15) == Boundary.sentence_start.score
  expect score_after_spaces(16) == Boundary.word_start.score
}

fn score_after_spaces(count: Size) -> Score { score_at_bar("Go." + " ".repeat(count) + "|Now") }

fn tidied_by_char(marked: Str) -> Text { tidied(marked, by_char).0 }

test tidied_by_char {
  "The c<ow and the c>at."                   => "The <cow and the >cat."
  "We ate. We [sang. We ]left."              => "We ate. [We sang. ]We left."
  "It rained.\n\nThe <sun set.\n\nThe >end." => "It rained.\n\n<The sun set.\n\n>The end."
  "One\r<\nTwo\r>\nSix"                      => "One\r\n<Two\r\n>Six"
  "雨だ。私は<寝た。私は>来た。"             => "雨だ。<私は寝た。>私は来た。"
  "a [qu]<t>i[ck]<red> fox"                  => "a [quick]<tired> fox"
  "a [red]<blue> [fox]<jay> flew"            => "a [red fox]<blue jay> flew"
  "a [red]<blue>\n[fox]<jay> flew"           => "a [red]<blue>\n[fox]<jay> flew"
  "[We ate.]<I ran!> [Then]<Now> go"         => "[We ate.]<I ran!> [Then]<Now> go"
  "Eggs, ham <pie, ham >and tea"             => "Eggs, <ham pie, >ham and tea"
}

test "a join that would cut a word is refused" {
  expect tidied("a <big >red< and tired> fox", by_char) == ("a <big >red <and tired >fox", 0)

  marked =
    each("a <big >red <and tired >fox", "Pay <1500 or >150<,> now.", "Go [today or ]to[,] now")
  expect tidied(marked, by_char) == (marked, 0)
}

test "a join that would part a letter from its accent is refused" {
  marked = "Two <cafe\u{301}s or one >cafe<teria> now"
  expect tidied(marked, by_char) == (marked, 0)
}

test "the match that a refused join leaves may still be swallowed" {
  marked = "Pay <$150 or >$15<, whichever is less>."
  expect tidied(marked, by_char) == ("Pay [$15]<$150 or $15, whichever is less>.", 6)
  expect tidied(marked, by_char, swallow_up_to: 0) == (marked, 0)
}

test "a join is made if it leaves the worst end no worse" {
  expect tidied("I met <Ann Lee and >Ann<'s son>.", by_char)
    == ("I met Ann< Lee and Ann's son>.", 0)
  expect tidied("We ate. We l<augh>e<d. We le>ft.", by_char)
    == ("We ate. <We laughed. >We left.", 0)
}

test "whole words that are added or removed are never cut, unless a match is swallowed" (
  seed: u64,
) {
  // Each of these starts or ends like another, so a change can often slide into one.
  words: List<Str> = ["red", "tired", "redo", "e", "e\u{301}"]
  var rng = random.new(seed)
  (open, close) = each(("<", ">"), ("[", "]"))
  for _ in 0..10 {
    var marked = ""
    for _ in 0..rng.below(12) {
      for token in [words[rng.below(words.size)], " "] {
        marked.add(if rng.below(3) == 0 { "{token}" } else { "{open}{token}{close}" })
      }
    }

    example = marks.parse(marked)
    result = readable.tidy(example.before, example.after, example.script, by_char, swallow_up_to: 0)
    for change in result.script {
      for at in [change.start, change.end] {
        expect if open == "<" {
          is_between_words(example.after, at.after)
        } else {
          is_between_words(example.before, at.before)
        }
      }
    }
  }
}

fn is_between_words(chars: [Char], at: Size) -> Bool {
  at == 0 or chars[at - 1] == ' ' or chars[at] == ' '
}

// A flag with a region's name hidden after it, in tag characters.
fn flag_of(region: Str) -> Text {
  var flag = "🏴"
  for c in region.chars {
    flag.push_char(Char.of(u32(0xe0000 + Int(c))) else panic("it's a tag"))
  }

  flag + "\u{e007f}"
}

test "an insertion of whole characters isn't slid into one" {
  marked = each(
    "Go 🇫🇷<🇺🇦>🇺🇸 now",
    "Go {flag_of("gbwls")}<{flag_of("gbsct")}>{flag_of("gbeng")} now",
    unicode.nfd("오늘<학교>한국어"),
  )
  expect tidied(marked, by_char) == (marked, 0)
}

test "a boundary is inside a character exactly when a reader sees one there" {
  characters: List<Text> = [
    "a",
    " ",
    "\r\n",
    "e\u{301}",
    "👍🏽",
    "👩\u{200d}🚀",
    "🇺🇦",
    flag_of("gbsct"),
    unicode.nfd("한"),
    "น้ำ",
    "क्षि",
    "ه\u{200d}",
    "ی\u{200c}",
  ]
  for first in characters {
    for second in characters {
      chars = (first + second).char_list()
      for at in 1..chars.size {
        is_inside = by_char(chars, at) == Boundary.inside_character.score
        expect is_inside == (at != first.char_count())
      }

      expect by_token([first[..], second[..]], 1) != Boundary.inside_character.score
    }
  }
}

test "in a row of flags, the first eight are told apart, and no whole one is taken for half" {
  chars = "🇺🇦".repeat(12).char_list()
  for at in 1..chars.size {
    is_inside = by_char(chars, at) == Boundary.inside_character.score
    expect is_inside == (at % 2 == 1 and at < 16)
  }
}

test "a boundary scores the same by token as by character" (picks: List<u8>) {
  pieces: List<Str> = [
    "Go",
    " ",
    ".",
    "”",
    "\n",
    "\r\n",
    "。",
    "é",
    ", ",
    "                    ",
    "'",
    "1",
  ]
  tokens = picks.map(pick => pieces[Int(pick) % pieces.size])
  chars = tokens.join("").char_list()
  for at in 0..=tokens.size {
    expect by_token(tokens, at) == by_char(chars, tokens[..at].join("").char_count())
  }
}

test "an empty token isn't taken for the edge of the text" {
  expect by_token(["Go ", "", "now"], each(1, 2)) == Boundary.word_start.score
}

test "a long token is judged by how it ends" {
  expect by_token(["Go on ".repeat(20) + "now. ", "Then"], 1) == Boundary.sentence_start.score

  // Each of these spaces takes three bytes, and the full stop is the 16th character back.
  expect by_token(["行く。" + "\u{3000}".repeat(15), "今"], 1) == Boundary.sentence_start.score
}

// Checks that adding `items[right..right + count]` comes out there, wherever a source had slid it,
// and that removing them does too.
fn expect_slid_to<T: Equal + Copy>(
  items: [T],
  right: Size,
  count: Size,
  score: fn([T], Size) -> Score,
  rule: fn([T], Size) -> Bool,
) {
  kept = items[..right] + items[right + count..]
  for start in 0..=kept.size {
    if items[..start] + items[start + count..] != kept { continue }

    added = readable.tidy(kept, items, [addition(start, count)], score, cut_rule: rule)
    expect added.script == [addition(right, count)] and added.growth == 0

    removed = readable.tidy(items, kept, [removal(start, count)], score, cut_rule: rule)
    expect removed.script == [removal(right, count)] and removed.growth == 0
  }
}

fn addition(at: Size, count: Size) -> Change {
  Change {
    start: Position { before: at, after: at },
    end: Position { before: at, after: at + count },
  }
}

fn removal(at: Size, count: Size) -> Change {
  Change {
    start: Position { before: at, after: at },
    end: Position { before: at + count, after: at },
  }
}

// Cuts a text into runs of ASCII letters and digits, and single other Chars.
fn tokens_of(chars: [Char]) -> List<Text> {
  var tokens = List<Text>(), was_in_run = false
  for c in chars {
    is_in_run = c is 'a'..='z' | 'A'..='Z' | '0'..='9'
    if not (is_in_run and was_in_run) { tokens.push("") }
    tokens[tokens.size - 1].push_char(c)
    was_in_run = is_in_run
  }

  tokens
}

// Checks the one addition in `marked`, by characters and by tokens, with and without whole words.
fn expect_right_answer(marked: Str) {
  example = marks.parse(marked)
  (start, end) = (example.script[0].start.after, example.script[0].end.after)
  expect_slid_to(example.after, start, end - start, by_char, readable.anywhere)
  expect_slid_to(example.after, start, end - start, by_char, whole_words_by_char)

  texts = tokens_of(example.after)
  tokens = texts.map(text => text[..])
  right = tokens_of(example.after[..start]).size
  count = tokens_of(example.after[start..end]).size
  expect_slid_to(tokens, right, count, by_token, readable.anywhere)
  expect_slid_to(tokens, right, count, by_token, whole_words_by_token)
}

test "a slide doesn't cut an amount, or a word with a mark in it" {
  marked = each(
    "It costs <$5.50, not >$5.",
    "Fees. 500 <or 1,500 >people",
    "We <can't, but you >can\n",
    "We <can’t, but you >can\n",
    "We <do_it, or you >do\n",
  )
  expect_right_answer(marked)
}

test "after a byte order mark, a new first paragraph is shown whole" {
  opening = each("", "Yes. ")
  expect_right_answer("\u{feff}<{opening}The sun set.\n\n>{opening}The dog sat.")
}

test "a change stays between words that zero-width spaces part" {
  opening = each("", "ex-")
  expect_right_answer("Go\u{200b}<{opening}cat\u{200b}>{opening}car\u{200b}now")
}

// Between them, these make every kind of boundary. None joins a space into one character with it.
fn text_from(picks: [u8]) -> Text {
  pieces: List<Str> = ["Go", "1", " ", " ", ".", ",", "'", "”", "\n", "\r\n", "。", "e\u{301}", "🇺"]
  picks.map(pick => pieces[Int(pick) % pieces.size]).join("")
}

// The score of each boundary, which has to be the same with a token for each Char.
fn all_scores(text: Str) -> List<Score> {
  chars = text.char_list()
  texts = chars.map(c => "{c}")
  tokens = texts.map(token => token[..])
  scores = List.filled_by(chars.size + 1, at => by_char(chars, at))
  expect List.filled_by(tokens.size + 1, at => by_token(tokens, at)) == scores
  scores
}

test "a text scores the same after a byte order mark as it does without one" (picks: List<u8>) {
  text = text_from(picks)
  expect all_scores("\u{feff}{text}")[1..] == all_scores(text)
}

test "a byte order mark inside a text doesn't pass for its start" {
  before = each("Go", "\u{feff}", " ".repeat(40))
  expect score_at_bar("{before}\u{feff}|now") <= 0
}

test "a text scores the same with zero-width spaces as with plain ones" (picks: List<u8>) {
  text = text_from(picks)
  expect all_scores(text.replace(" ", "\u{200b}")) == all_scores(text)
}
