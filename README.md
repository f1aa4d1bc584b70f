# readable

This package tidies an edit script, so that people can read it.

An *edit script* says how to turn one sequence into another, by listing what to remove and what to add. A diff of two texts is one. The shortest script is often confusing, since it may start an insertion in the middle of a word, or keep a stray letter between two rewrites. Tidying gives a script that makes the same edit, in the way that a person would describe it. On this page, `[-x-]` is removed and `[+x+]` is added:

    We ate. We l[+augh+]e[+d. We le+]ft.   becomes   We ate. [+We laughed. +]We left.
    A [-qu-][+t+]i[-ck-][+red+] fox.       becomes   A [-quick-][+tired+] fox.

The script can come from any source, and the sequences can hold characters, words, lines or items of your own.

## Tidying a diff
Add the package to your project with `stet add PATH_TO_THIS_FOLDER edits/readable`. This program compares two sentences by characters, tidies the diff, and shows it:

```stet
import diff
import edits/readable
import edits/readable/prose

fn main() {
  before = "A quick fox.".char_list()
  after = "A tired fox.".char_list()
  script = readable.from_diff(diff.items(before, after))

  tidied = readable.tidy(before, after, script, prose.by_char)
  for piece in readable.pieces(before, after, tidied.script) {
    match piece {
      :kept(chars) => Console.print("kept    '{text_of(chars)}'")
      :removed(chars) => Console.print("removed '{text_of(chars)}'")
      :added(chars) => Console.print("added   '{text_of(chars)}'")
    }
  }

  Console.print("The script is {tidied.growth} characters longer.")
}

fn text_of(chars: [Char]) -> Text { chars.map(c => "{c}").join("") }
```

It prints:

```text
kept    'A '
removed 'quick'
added   'tired'
kept    ' fox.'
The script is 2 characters longer.
```

The script is longer because the "i" is now removed and added again. `prose.by_char` tells `tidy` where a change reads well in prose. For lines of code, pass `indented.by_line` instead, as demo/main.stet does.

The main promises of `tidy` are proved. The tidied script still turns the first sequence into exactly the second. Each change ends up in the best position that it can slide to, with ties settled the same way every time. Tidying it again changes nothing. Whether the ready-made scores choose what a person would is only tested, and "Limits" says where they don't.

## The calls
| Call | What it does |
|-|-|
| `from_diff(items)` | It makes a script from the result of `diff.items`. |
| `from_edits(before, after, edits)` | It makes a script from steps such as `[:keep(2), :remove(1), :add(4)]`. |
| `tidy(before, after, script, score)` | It returns the tidied `script`, and its `growth`, which is how many more items it removes and adds. |
| `pieces(before, after, script)` | It returns the kept, removed and added runs as slices, for showing. |

All but `from_diff` fail with an `InvalidScript`, which says where, if the script doesn't turn `before` into `after`.

A script is a list of `Change { start, end }` in order, where each end is a `Position { before, after }` in both sequences. A change replaces `before[start.before..end.before]` with `after[start.after..end.after]`. What's kept between two changes is a *match*. To *swallow* a match is to make one change of it and the two around it, as happened to the "i" above.

After the score, `tidy` takes three settings that you can leave out:

| Setting | Default | What it's for |
|-|-|-|
| `swallow_up_to` | `3` | It's the most items that a swallowed match may have. With 0, nothing is swallowed. |
| `cut_rule` | `anywhere` | It keeps changes from starting or finishing in some places, such as inside a word. See "Cut rules". |
| `budget` | `none` | It limits how much longer all the swallowing may make the script. See "Budgets". |

## Scores
A *boundary* is a place between two items, or at either end of a sequence. A *score* says how well a change reads if it starts or finishes there. It's a function `(items, at) -> i32` that rates the boundary before `items[at]`, for `at` from 0 to `items.size`. Higher is better. A boundary above 0 is *natural*, and any other is *awkward*.

| Score | Items | It favors |
|-|-|-|
| `prose.by_char` | `Char` | Paragraphs, then lines, sentences, clauses and words |
| `prose.by_token` | `Str`: words, graphemes or lines, along with their spaces and line endings | The same |
| `indented.by_line` | `Str`: lines | Blank lines, the ends of blocks and of their branches, and shallow indentation |

To the prose scores and cut rules, a *word* is a run of letters, decimal digits and underscores, of any script. It goes on across one apostrophe (`'` or `’`) between two letters, and across one comma or full stop between two digits. So `can't` and `1,250.00` are each one word, and `well-known` is two. A *grapheme* is what Unicode counts as one character, such as a flag, a letter with its accents, or CR LF. In a word, it counts as whatever its first code point is.

`by_line` knows closing brackets and tags, closing lines such as `end`, `fi`, `End If`, `endfunction` and `#endif`, and branches such as `elif` and `} else {`. NOTES.md lists them in full.

You can pass a score of your own, as a closure. This one favors changes that start just after a 0: `(items, at) => if at == 0 or items[at - 1] == 0 { 1 } else { 0 }`.

## Cut rules
By characters, a tidied script can still cut a word or an amount. To keep them whole, pass a cut rule:

```stet
tidied = readable.tidy(before, after, script, prose.by_char, cut_rule: prose.whole_words_by_char)
```

    to the st[-ore-][+ation+].   becomes   to the [-store-][+station+].
    Pay $1,[-2-][+7+]50.00       becomes   Pay $[-1,250.00-][+1,750.00+]

A cut rule is a function `(items, at) -> Bool` that says whether a change may cut at the boundary before `items[at]`. It isn't asked about the very start or end of a sequence, which may always be cut. A change cuts both sequences where it starts and where it finishes, even on a side with no items, so `foot[+ +]ball` cuts the old word. A change is *clean* if the rule allows all of its cuts, so with no rule, every change is. `tidy` makes every change clean, by moving it if it can, and otherwise by widening it to take in the kept items beside it.

| Cut rule, for `Char` or for `Str` | It forbids a cut inside |
|-|-|
| `prose.whole_characters_by_char`, `prose.whole_characters_by_token` | A grapheme |
| `prose.whole_words_by_char`, `prose.whole_words_by_token` | A grapheme or a word |

By tokens, the answer is the one for the same place in the joined text.

You can pass a rule of your own, for any kind of item. This one keeps pairs together: `cut_rule: (_, at) => at % 2 == 0`.

## What tidying does
Tidying has four passes, and each goes over the whole script from its start. Tidying runs the first one that changes anything, and repeats that until none does.
1. **Slide.** A change moves along repeated items to its best position between its neighbors. A change's *ends* are both ends of what it removes and both ends of what it adds, and a side with no items has none. A position's score is their total. A position where the change is clean beats any other. After that the score decides, and of positions that tie, the last wins. Changes that touch become one.
2. **Join.** A change that can slide all the way to a neighbor joins it, unless the joined change would have an end that scores less than the worst end of the two. So `Pay [+1500 or +]150[+,+] now.` stays as it is. Nor are two clean changes joined into one that isn't clean, though other pairs may be.
3. **Swallow.** A match becomes part of the changes around it if it has an awkward end, has at most `swallow_up_to` items, and is no longer than the longer side of each of them. Each swallowed item adds 2 to the growth. The items before the first change and after the last are never swallowed, and a budget may leave some matches too.
4. **Widen.** All at once, every change that isn't clean takes in the kept items next to it, back to the nearest place where both sequences may be cut, and on to the nearest likewise. A start or a finish that's allowed stays. Changes that meet become one. Each item that's taken in adds 2 to the growth, whatever `swallow_up_to` is.

Joining and swallowing spare an insertion or a removal whose ends are both natural, such as a new sentence or function. It isn't moved to join a neighbor, though a neighbor may slide to it, and no match beside it is swallowed. Widening spares nothing.

## Budgets
`swallow_up_to` limits each match, and not their total. To limit that, pass a budget, which is a whole number from 0 up:

```stet
tidied = readable.tidy(before, after, script, prose.by_char, budget: 500)
```

It's the most that swallowing may add to the script in all, both before and after any widening, at 2 for each swallowed item. So with no cut rule, `tidied.growth` is at most 500 here. Sliding and joining cost nothing. Widening isn't counted against the budget or held back by it, though it's still part of the growth.

- If swallowing costs no more than the budget, the answer is the same as with none.
- A match that alone costs more than the budget is passed over, as if `swallow_up_to` ruled it out.
- If the others still cost too much, the script is slid, joined and widened first. Then matches are swallowed from its start up to some place, and those after it are left. That isn't a failure.

**A budget that's too small often isn't all spent,** and a larger one may spend less. Even one that's nearly enough can buy nothing. That's because tidying again with the same budget may not swallow more, so what's left has to cost more than a second call could afford:

| Matches that cost 2 each | 1 | 2 | 3 | 4 | 5 | 6 | 7 |
|-|-|-|-|-|-|-|-|
| Swallowed with a budget of 4 | 1 | 2 | 0 | 1 | 2 | 0 | 1 |

The items to swallow are counted off from the end, in lots that are just too many for the budget, and only the matches that lie wholly among the odd items at the start are swallowed. On real licences, that spends about two fifths of such a budget on average. Rarely, stopping there changes how the rest slides and joins, so that it would cost too much or a second call would go further. Then nothing is swallowed.

## Speed
Every boundary is scored once, and kept in five bytes along with the cut rule's answer. Two texts with 8 million characters between them and 200,000 changes take about 0.5 s, since a pass only looks again where something has changed. Scoring as much text that isn't ASCII takes about 2 s.

A ready-made cut rule makes that about 1.3 times as long for English by characters, and up to about twice as long by tokens or for other scripts. Widening takes linear time, even in one very long word with many changes.

A budget that covers every match takes no extra time. One that's too small takes up to about three times as long, since the passes are run several times.

## Limits
**Items.** They can be of any type that has `==`, as long as each item equals itself, and two that equal a third equal each other. Ignoring case or spacing is fine, but with an `==` that allows a tolerance, the tidied script can be wrong.

**Tidying** leaves some things as they are.
- It doesn't shorten a wasteful script. If the source replaces "cat" with "car" whole, or even "cat" with "cat", that stays one change.
- It never splits a change, or widens one just to reach a better score. So a new paragraph that its source left touching an edit still starts midway. With no cut rule, `c[-a-][+u+]t` stays inside its word, and `🇺[-🇸-][+🇦+]` inside its flag.
- A budget that's too small often isn't all spent, as "Budgets" explains.

**The ready-made scores** are rules of thumb.
- "Dr. " counts as the end of a sentence, and a lone CR isn't known as a line ending in prose.
- By characters, a new paragraph can stay in pieces.
- `by_line` knows only the closing lines that NOTES.md lists, so it doesn't know `end try`.
- A new block or branch can still be misplaced by a nested block, a blank line or a continued line inside it or the one above, by braces on their own lines, or by a name such as `done` before a comma. So can a branch whose statements aren't indented, and a block with branches that starts just as the block below it does.

**The ready-made cut rules** have two limits.
- Writing without spaces, such as Chinese, is one word up to its punctuation, so a small change in it is widened to the whole clause. Whole characters may suit it better.
- They look at most 16 Chars or tokens from a boundary, and the scores look no further, even by lines. That's enough for a word of any length. But by characters they may allow a cut in the ninth or a later flag of an unbroken row, which comparing by graphemes avoids.

**Long runs.** A long run of repeated items can take quadratic time, because a change tries all of the run each time that it or a neighbor changes. That's an accepted limit, with or without a cut rule, and even if the run is inside one word. It has been seen in two cases:
- Many changes are in one run, and the score varies along it. A thousand changes among 500,000 equal items take about 5 s.
- One change is in the run, and its neighbor takes in thousands of others, one at a time. With a run of 128,000 items and 32,000 such changes, that takes about 40 s.

## What's proved
These are the package's main promises. They're proved for every script, score, cut rule and budget, on the terms that "What the proofs rest on" gives:
1. **The edit is the same.** The tidied script turns the first sequence into exactly the second. `tidy` accepts every correct script, and refuses every other.
2. **Each change is in its best position.** None could slide, between its neighbors, to a clean position that scores better, or to a later one that scores the same.
3. **Tidying again changes nothing,** if the settings are the same.
4. **The growth is exact.** It's never negative, and the number of changes never rises.
5. **The cut rule is obeyed,** so every change is clean.
6. **The budget is kept.** The growth, less what widening added, is never more than the budget. With no cut rule, that's all of the growth.
7. **`tidy` finishes and doesn't panic,** as long as the same is true of the score and the cut rule. That's proved of the ready-made ones. It doesn't cover running out of memory.

Where a budget is too small, each call checks that its answer keeps to the budget and that tidying again would change nothing. If either check fails, it swallows nothing. It isn't proved that any of such a budget is spent.

### The finer points
Of `tidy`:
- None of the tidied script's changes is empty, and no two touch.
- No join is left to do, and with no budget, no swallow.
- A script that already meets all those rules, and has nothing to swallow, comes back as it is.
- A script whose changes are all clean, as any is with no cut rule, is never widened. It doesn't grow at all if every boundary is natural.
- Such a script grows by at most twice `swallow_up_to` for each change that it loses. That's a loose bound for a script from `from_diff`, which has a change for each item.
- Two neighbors are judged fit to join, or their match to swallow, just as "What tidying does" says. So a join never makes their worst end worse, or two clean changes into one that isn't. That tidying joins and swallows no others, and so leaves long matches and whole blocks alone, is only tested.
- With no cut rule, a budget that covers all the swallowing gives the same answer as none, if it's also at least twice `swallow_up_to`.

Of the other calls, which also finish and don't panic:
- `from_edits` accepts exactly the steps that turn the first sequence into the second. It returns a correct script, with one change for each step that removes or adds, in the same place.
- `from_diff` returns one change for each item that's removed or added, in the same place. If the diff is a true account of two sequences, that's a correct script for them.
- `pieces` accepts exactly the correct scripts. For each change it gives what's kept before it, what's removed and then what's added, and no run is empty. Skipping the added runs leaves the first sequence, and skipping the removed ones leaves the second.

Of the prose scores, by characters and by tokens:
- An insertion or a removal with both ends between words always scores more than one with an end inside a word. Here "inside a word" means wherever whole words forbids a cut. That those are the right places is only tested, and so is that `tidy` therefore never slides such a change into a word.

### What the proofs rest on
The proofs are for sequences of Int, with any score, cut rule and budget. The code does nothing with an item but compare it, so they carry over to any `==` that "Limits" allows. If yours ignores case or spacing, "the second sequence" above means one that's equal in that way, since kept runs are taken from the first.

The proofs' terms, such as "correct" and "could slide", are defined apart from the code, in rules.stet and convert_rules.stet. The terms for budgets, in proofs/spending.stet, rely on the code itself, as for how much widening added.

## What's only tested
- Which tidy script comes out, where several could. That depends on the order of the passes, on their joining and swallowing only what they should, and on widening no further than it must. tests/model.tests compares it with a slow, plain version, on every script of up to five steps over two letters, and on long random ones.
- Which matches a budget that's too small swallows, that earlier ones come first, and that one that's too costly is passed over. Also that enough budget changes nothing with a cut rule, or when it's less than twice `swallow_up_to`. The slow version covers these too.
- What else the ready-made scores say: how they class a boundary, how the classes rank, and which are natural. Their exact numbers aren't fixed.
- Which cuts the ready-made rules allow. tests/whole.tests compares them with a plain version that sees the whole text.
- That `diff.items` gives a true account of its sequences.
- The reason and the place that an `InvalidScript` gives.
- The default for `swallow_up_to`, and that the score and the cut rule are asked only once for each boundary.
- Speed. test/large.stet and test/chains.stet fail if their long scripts take quadratic time, and the times above were measured by hand.
