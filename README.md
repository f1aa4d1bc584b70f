# readable

Tidies an edit script for people to read. The shortest list of edits often starts an insertion in the middle of a word, or keeps a stray letter between two rewrites:

    We ate. We l[+augh+]e[+d. We le+]ft.   becomes   We ate. [+We laughed. +]We left.
    A [-qu-][+t+]i[-ck-][+red+] fox.       becomes   A [-quick-][+tired+] fox.

Add it to a project with `stet add PATH_TO_THIS_FOLDER edits/readable`, and then:

```stet
import diff
import edits/readable
import edits/readable/prose

fn main() {
  before = "A quick fox.".char_list()
  after = "A tired fox.".char_list()
  script = readable.from_diff(diff.items(before, after))

  tidied = readable.tidy(before, after, script, prose.by_char)
  for piece in readable.pieces(before, after, tidied.script) {
    match piece {
      :kept(chars) => Console.print("  {text_of(chars)}")
      :removed(chars) => Console.print("- {text_of(chars)}")
      :added(chars) => Console.print("+ {text_of(chars)}")
    }
  }

  Console.print("{tidied.growth} longer")  // 2, since the "i" is now removed and added again
}

fn text_of(chars: [Char]) -> Text { chars.map(c => "{c}").join("") }
```

demo/main.stet does the same for lines of code.

## Scripts
The items can be of any type that has `==`, as long as each item equals itself, and two that equal a third equal each other. Ignoring case or spacing is fine, but with an `==` that allows a tolerance, the tidied script can be wrong. A script is a list of `Change { start, end }` in order, where each end is a `Position { before, after }` in both sequences. A change replaces `before[start.before..end.before]` with `after[start.after..end.after]`. What's kept between two changes is a *match*.

| Call | What it does |
|-|-|
| `tidy(before, after, script, score, swallow_up_to: 3, cut_rule: anywhere, budget: none)` | Returns the tidied `script`, and its `growth`: how many more items it removes and adds. |
| `from_edits(before, after, edits)` | Makes a script from steps such as `[:keep(2), :remove(1), :add(4)]`. |
| `from_diff(items)` | Makes a script from the result of `diff.items`. |
| `pieces(before, after, script)` | Returns the kept, removed and added runs as slices, for showing. |

All but `from_diff` fail with an `InvalidScript`, which says where, if the script doesn't turn `before` into `after`.

## What tidying does
Each of these is a pass over the whole script, from its start. Tidying runs the first one that changes anything, and repeats that until none does.
1. **Slide.** A change moves along repeated items to its best position between its neighbors. A change's *ends* are both ends of what it removes and both ends of what it adds, and a side with no items has none. A position's score is their total. A *clean* position, which is one that the cut rule allows, beats any other. After that the score decides, and of positions that tie, the last wins. Changes that touch become one.
2. **Join.** A change that can slide all the way to a neighbor joins it, unless the joined change would have an end that scores less than the worst end of the two. So `Pay [+1500 or +]150[+,+] now.` stays as it is. Nor are two clean changes joined into one that isn't clean.
3. **Swallow.** A match becomes part of the changes around it if it has an awkward end, has at most `swallow_up_to` items, and is no longer than the longer side of each of them. Each swallowed item adds 2 to the growth. A budget may hold this pass back, as "Budgets" says.
4. **Widen.** Every change that isn't clean takes in the kept items next to it, back to the nearest place where both sequences may be cut, and on to the nearest likewise. A start or a finish that's allowed stays. Changes that meet become one. Each item that's taken in adds 2 to the growth, whatever `swallow_up_to` is.

Joining and swallowing spare an insertion or a removal whose ends are both natural, such as a new sentence or function. It isn't moved to join a neighbor, though a neighbor may slide to it, and no match beside it is swallowed. Widening spares nothing.

Tidying doesn't shorten a wasteful script, split a change, or widen one just to reach a better score.

## Scores
A score is a function `(items, at) -> i32` that rates the boundary before `items[at]`, for `at` from 0 to `items.size`. Higher is better. A boundary above 0 is *natural*, and any other is *awkward*.

| Score | Items | It favors |
|-|-|-|
| `prose.by_char` | `Char` | Paragraphs, then lines, sentences, clauses and words |
| `prose.by_token` | `Str`: words, graphemes or lines, along with their spaces and line endings | The same |
| `indented.by_line` | `Str`: lines | Blank lines, the ends of blocks and of their branches, and shallow indentation |

The ready-made ones are rules of thumb, so "Dr. " counts as the end of a sentence. The prose scores mean by a word what "Cut rules" says, so `can't` and `1,500` are each one. `by_line` knows closing brackets and tags, closing lines such as `end`, `fi`, `End If`, `endfunction` and `#endif`, and branches such as `elif` and `} else {`, which NOTES.md lists in full. Other conventions aren't known, such as `end try` in code, or a lone CR as a line ending in prose.

They have two more limits:
- A new block or branch can still be misplaced by a nested block, a blank line or a continued line inside it or the one above, by braces on their own lines, or by a name such as `done` before a comma. So can a branch whose statements aren't indented, and a block with branches that starts just as the block below it does.
- By characters, a new paragraph can stay in pieces.

You can pass a score of your own, as a closure. This one favors changes that start just after a 0: `(items, at) => if at == 0 or items[at - 1] == 0 { 1 } else { 0 }`.

## Cut rules
By characters, a tidied script can still cut a word or an amount. To keep them whole, pass a cut rule:

```stet
tidied = readable.tidy(before, after, script, prose.by_char, cut_rule: prose.whole_words_by_char)
```

    to the st[-ore-][+ation+].   becomes   to the [-store-][+station+].
    Pay $1,[-2-][+7+]50.00       becomes   Pay $[-1,250.00-][+1,750.00+]

A cut rule is a function `(items, at) -> Bool` that says whether a change may cut at the boundary before `items[at]`. It isn't asked about the very start or end of a sequence, which may always be cut. A change cuts both sequences where it starts and where it finishes, even on a side with no items, so `foot[+ +]ball` cuts the old word. A change is *clean* if the rule allows all of its cuts. With no rule, every change is.

| Cut rule, for `Char` or for `Str` | It forbids a cut inside |
|-|-|
| `prose.whole_characters_by_char`, `prose.whole_characters_by_token` | What Unicode calls a grapheme, such as a flag, a letter with its accents, or CR LF |
| `prose.whole_words_by_char`, `prose.whole_words_by_token` | A grapheme or a word |

A word is a run of letters, decimal digits and underscores, of any script. It goes on across one apostrophe (`'` or `’`) between two letters, and across one comma or full stop between two digits. A grapheme counts as whatever its first code point is. So `can't` and `1,250.00` are each one word, and `well-known` is two. By tokens, the answer is the one for the same place in the joined text.

The ready-made rules have two limits:
- Writing without spaces, such as Chinese, is one word up to its punctuation, so a small change in it is widened to the whole clause. Whole characters may suit it better.
- They look at most 16 Chars or tokens from a boundary. That's enough for a word of any length, but they may allow a cut in the ninth or a later flag of an unbroken row.

You can pass a rule of your own, for any kind of item. This one keeps pairs together: `cut_rule: (_, at) => at % 2 == 0`.

## Budgets
`swallow_up_to` limits each match, and not their total. To limit that, pass a budget, which is a whole number from 0 up:

```stet
tidied = readable.tidy(before, after, script, prose.by_char, budget: 500)
```

It's the most that swallowing may add to the script in all, at 2 for each swallowed item. So with no cut rule, `tidied.growth` is at most 500 here. Sliding and joining cost nothing. Widening isn't counted against the budget or held back by it, though it's still part of the growth.

- If swallowing costs no more than the budget, the answer is the same as with none.
- A match that alone costs more than the budget is passed over, as if `swallow_up_to` ruled it out.
- If the others still cost too much, the script is slid, joined and widened first. Then matches are swallowed from its start up to some place, and those after it are left. That isn't a failure.

**A budget that's too small often isn't all spent,** and a larger one may spend less. Even one that's nearly enough can buy nothing. That's because tidying again with the same budget may not swallow more, so what's left has to cost more than a second call could afford:

| Matches that cost 2 each | 1 | 2 | 3 | 4 | 5 | 6 | 7 |
|-|-|-|-|-|-|-|-|
| Swallowed with a budget of 4 | 1 | 2 | 0 | 1 | 2 | 0 | 1 |

The items to swallow are counted off from the end, in lots that are just too many for the budget, and only the matches that lie wholly among the odd items at the start are swallowed. On real licences, that spends about two fifths of such a budget on average. Rarely, stopping there changes how the rest slides and joins, so that it would cost too much or a second call would go further. Then nothing is swallowed.

## Speed
Every boundary is scored once, and kept in five bytes along with the cut rule's answer. Two texts with 8 million characters between them and 200,000 changes take about 0.5 s, since a pass only looks again where something has changed. Scoring as much text that isn't ASCII takes about 2 s.

A ready-made cut rule makes that about 1.3 times as long for English by characters, and up to about twice as long by tokens or for other scripts. Widening takes linear time, even in one very long word with many changes.

A budget that covers every match takes no extra time. One that's too small takes up to about three times as long, since the passes are run several times.

A long run of repeated items can still take quadratic time, because a change tries all of the run each time that it or a neighbor changes. That's an accepted limit, with or without a cut rule, and even if the run is inside one word. It has been seen in two cases:
- Many changes are in one run, and the score varies along it. A thousand changes among 500,000 equal items take about 5 s.
- One change is in the run, and its neighbor takes in thousands of others, one at a time. With a run of 128,000 items and 32,000 such changes, that takes about 40 s.

## What's proved
The proofs are for sequences of Int, with any score, cut rule and budget. The code does nothing with an item but compare it, so they carry over to any `==` that "Scripts" allows. If yours ignores case or spacing, "the second sequence" below means one that's equal in that way, since kept runs are taken from the first.

Their terms, such as "correct" and "could slide", are defined apart from the code, in rules.stet and convert_rules.stet. The terms for budgets, in proofs/spending.stet, rely on the code itself, as for how much widening added.

`tidy`:
- It accepts every correct script, and refuses every other.
- The tidied script turns the first sequence into exactly the second. None of its changes is empty, and no two touch.
- Every change is clean.
- No change could slide, between its neighbors, to a clean position that scores better, or to a later one that scores the same.
- No join is left to do, and with no budget, no swallow.
- A script that already meets those rules, and has nothing to swallow, comes back as it is.
- Tidying again with the same settings changes nothing.
- The growth is exact and never negative, and the number of changes never rises.
- A script whose changes are all clean, as any is with no cut rule, is never widened. It doesn't grow at all if every boundary is natural.
- Such a script grows by at most twice `swallow_up_to` for each change that it loses. That's a loose bound for a script from `from_diff`, which has a change for each item.
- Two neighbors are judged fit to join, or their match to swallow, just as "What tidying does" says. So a join never makes their worst end worse, or two clean changes into one that isn't. That tidying joins and swallows no others, and so leaves long matches and whole blocks alone, is only tested.
- It finishes and doesn't panic, as long as the same is true of the score and the cut rule. That's proved of the ready-made ones.

`tidy` with a budget:
- The growth, less what widening added, is never more than the budget. With no cut rule, that's all of the growth.
- With no cut rule, a budget that covers all the swallowing gives the same answer as none, if it's also at least twice `swallow_up_to`.

Where a budget is too small, each call checks that its answer keeps to the budget and that tidying again would change nothing. If either check fails, it swallows nothing. It isn't proved that any of such a budget is spent.

The other calls, which also finish and don't panic:
- `from_edits` accepts exactly the steps that turn the first sequence into the second. It returns a correct script, with one change for each step that removes or adds, in the same place.
- `from_diff` returns one change for each item that's removed or added, in the same place. If the diff is a true account of two sequences, that's a correct script for them.
- `pieces` accepts exactly the correct scripts. For each change it gives what's kept before it, what's removed and then what's added, and no run is empty. Skipping the added runs leaves the first sequence, and skipping the removed ones leaves the second.

The prose scores, by characters and by tokens:
- An insertion or a removal with both ends between words always scores more than one with an end inside a word. Here "inside a word" means wherever whole words forbids a cut. That those are the right places is only tested, and so is that `tidy` therefore never slides such a change into a word.

None of this covers running out of memory.

## What's only tested
- Which tidy script comes out, where several could. That depends on the order of the passes, on their joining and swallowing only what they should, and on widening no further than it must. tests/model.tests compares it with a slow, plain version, on every script of up to five steps over two letters, and on long random ones.
- Which matches a budget that's too small swallows, that earlier ones come first, and that one that's too costly is passed over. Also that enough budget changes nothing with a cut rule, or when it's less than twice `swallow_up_to`. The slow version covers these too.
- What else the ready-made scores say: how they class a boundary, how the classes rank, and which are natural. Their exact numbers aren't fixed.
- Which cuts the ready-made rules allow. tests/whole.tests compares them with a plain version that sees the whole text.
- That `diff.items` gives a true account of its sequences.
- The reason and the place that an `InvalidScript` gives.
- The default for `swallow_up_to`, and that the score and the cut rule are asked only once for each boundary.
- Speed. test/large.stet and test/chains.stet fail if their long scripts take quadratic time, and the times above were measured by hand.
