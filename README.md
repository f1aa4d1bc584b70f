# readable

Tidies an edit script for people to read. The shortest list of edits often starts an insertion in the middle of a word, or keeps a stray letter between two rewrites:

    We ate. We l[+augh+]e[+d. We le+]ft.   becomes   We ate. [+We laughed. +]We left.
    A [-qu-][+t+]i[-ck-][+red+] fox.       becomes   A [-quick-][+tired+] fox.

Add it to a project with `stet add PATH_TO_THIS_FOLDER edits/readable`, and then:

```stet
import diff
import edits/readable
import edits/readable/prose

fn main() {
  before = "A quick fox.".char_list()
  after = "A tired fox.".char_list()
  script = readable.from_diff(diff.items(before, after))

  tidied = readable.tidy(before, after, script, prose.by_char)
  for piece in readable.pieces(before, after, tidied.script) {
    match piece {
      :kept(chars) => Console.print("  {text_of(chars)}")
      :removed(chars) => Console.print("- {text_of(chars)}")
      :added(chars) => Console.print("+ {text_of(chars)}")
    }
  }

  Console.print("{tidied.growth} longer")  // 2, since the "i" is now removed and added again
}

fn text_of(chars: [Char]) -> Text { chars.map(c => "{c}").join("") }
```

demo/main.stet does the same for lines of code.

## Scripts
The items can be of any type that has `==`. A script is a list of `Change { start, end }` in order, where each end is a `Position { before, after }` in both sequences. A change replaces `before[start.before..end.before]` with `after[start.after..end.after]`. What's kept between two changes is a *match*.

| Call | What it does |
|-|-|
| `tidy(before, after, script, score, swallow_up_to: 3)` | Returns the tidied `script`, and its `growth`: how many more items it removes and adds. |
| `from_edits(before, after, edits)` | Makes a script from steps such as `[:keep(2), :remove(1), :add(4)]`. |
| `from_diff(items)` | Makes a script from the result of `diff.items`. |
| `pieces(before, after, script)` | Returns the kept, removed and added runs as slices, for showing. |

All but `from_diff` fail with an `InvalidScript`, which says where, if the script doesn't turn `before` into `after`.

## What tidying does
It repeats these until none applies, and always tries the earlier ones first.
1. **Slide.** A change moves along repeated items to its best position between its neighbors. A position's score is the total for both ends of what's removed and both ends of what's added. Of positions that tie, the last wins. Changes that touch become one.
2. **Join.** A change that can slide all the way to a neighbor joins it.
3. **Swallow.** A match becomes part of the changes around it if it has an awkward end, has at most `swallow_up_to` items, and is no longer than the longer side of each of them. Each swallowed item adds 2 to the growth.

The last two spare an insertion or a removal whose ends are both natural, such as a new sentence or function.

## Scores
A score is a function `(items, at) -> i32` that rates the boundary before `items[at]`, for `at` from 0 to `items.size`. Higher is better. A boundary above 0 is *natural*, and any other is *awkward*.

| Score | Items | It favors |
|-|-|-|
| `prose.by_char` | `Char` | Paragraphs, then lines, sentences, clauses and words |
| `prose.by_token` | `Str`: words, graphemes or lines, along with their spaces and line endings | The same |
| `indented.by_line` | `Str`: lines | Blank lines, the ends of blocks, and shallow indentation |

The ready-made ones are rules of thumb, so "Dr. " counts as the end of a sentence. For one of your own, pass a closure. This one favors changes that start just after a 0: `(items, at) => if at == 0 or items[at - 1] == 0 { 1 } else { 0 }`.

## Speed
Every boundary is scored once, and kept in four bytes. Two texts with 8 million characters between them and 200,000 changes take about 0.4 s. The slow case is many changes in one long run of repeated items, with a score that varies along the run, since each change has to try all of it. A thousand changes among 500,000 equal items then take about 7 s.

## What's proved
These are proved of `tidy` for sequences of Int, with any scores. The code does nothing with an item but compare it.
- It accepts every correct script, and refuses every other.
- The tidied script turns the first sequence into exactly the second. None of its changes is empty, and no two touch.
- No change could slide to a position that scores better, or to a later one that scores the same.
- Tidying it again, with the same score and limit, changes nothing.
- The growth is exact and never negative. It's 0 if `swallow_up_to` is.
- It finishes and doesn't panic, as long as the same is true of the score.

The proof about positions takes the meaning of "could slide" and of a position's score from the code's `repeats_at` and `of_change`. Those two are only tested, against separate definitions in tests/rules.tests. The definition of a correct script shares two one-line helpers with the code, `is_at_most` and `end`.

Also only tested: which neighbors are joined, which matches are swallowed, the ready-made scores, the conversions, `pieces` and speed. `from_edits` checks on every call that its script is correct.
