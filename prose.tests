import ./readable
import ./tests/marks

fn boundary_at_bar(text: Str) -> Boundary {
  (behind, ahead) = text.cut('|')
  boundary(behind.char_list(), first_char(ahead else ""))
}

test boundary_at_bar {
  "|"                  => :text_edge
  "|Go"                => :text_edge
  "Go|"                => :text_edge
  "Go.\n\n|Now"        => :paragraph_start
  "Go.\r\n \r\n|  Now" => :paragraph_start
  "Go.\n\n|\nNow"      => :line_start
  "Go\n|now"           => :line_start
  "Go|\r\nnow"         => :line_end
  "“Go!”  |Now"        => :sentence_start
  "行く。|今"          => :sentence_start
  "「行く。|」"        => :beside_punctuation
  "Go.| Now"           => :sentence_end
  "Go, |now"           => :clause_start
  "Go |now"            => :word_start
  "Go| now"            => :word_end
  "3.|14"              => :beside_punctuation
  "caf|é"              => :inside_word
  "cafe|\u{301}"       => :inside_character
  "Go\r|\n"            => :inside_character
  "👍|\u{1f3fd}"       => :inside_character
  "👩\u{200d}|🚀"      => :inside_character
}

fn tidied(marked: Str) -> Text {
  example = marks.parse(marked)
  example.marked(readable.tidy(example.before, example.after, example.script, by_char).script)
}

test tidied {
  "The c<ow and the c>at."                   => "The <cow and the >cat."
  "We ate. We [sang. We ]left."              => "We ate. [We sang. ]We left."
  "It rained.\n\nThe <sun set.\n\nThe >end." => "It rained.\n\n<The sun set.\n\n>The end."
  "One\r<\nTwo\r>\nSix"                      => "One\r\n<Two\r\n>Six"
  "雨だ。私は<寝た。私は>来た。"             => "雨だ。<私は寝た。>私は来た。"
  "a [qu]<t>i[ck]<red> fox"                  => "a [quick]<tired> fox"
  "a [red]<blue> [fox]<jay> flew"            => "a [red fox]<blue jay> flew"
  "a [red]<blue>\n[fox]<jay> flew"           => "a [red]<blue>\n[fox]<jay> flew"
}

test "a boundary scores the same by token as by character" (picks: List<u8>) {
  pieces: List<Str> = ["Go", " ", ".", "”", "\n", "\r\n", "。", "é", ", ", "                    "]
  tokens = picks.map(pick => pieces[Int(pick) % pieces.size])
  chars = tokens.join("").char_list()
  for at in 0..=tokens.size {
    expect by_token(tokens, at) == by_char(chars, tokens[..at].join("").char_count())
  }
}

test "an empty token isn't taken for the edge of the text" {
  expect by_token(["Go ", "", "now"], each(1, 2)) == Boundary.word_start.score
}
