# Reviews

## 2027-01-07, of 5040d43 (a second look at the same code)
I found three bugs and a lesser fault, in the ready-made scores. In each, a script that read well comes back worse, though it's still correct. I found no wrong script, panic or new slow case. The bugs of the review below aren't mended yet.

### What I tried
I looked where the review below didn't, through a caller that isn't committed.
- 278 sentences and 376 paragraphs of real licences, each as a known insertion through `diff.items`, by characters and by tokens, with and without whole words.
- 3,990 blocks of real C, Perl, shell, JavaScript, JSON and XML that could slide, and 171 `elif` and `except` branches from Python's standard library.
- Amounts, apostrophes, a byte order mark, invisible marks, Markdown, and French, German and Spanish punctuation.
- 15,000 random scripts by tokens, some of them empty, with each kind of cut rule and a budget. Swapping the two sequences always gave the mirror answer, and a budget never raised the growth.
- 20,000 random scripts, correct and not, against a plain check of each refusal's reason and place. Also odd steps for `from_edits`, and a score that gives extreme values at random.
- Times for a 600,000-character insertion scattered through a text, unrelated texts, a change on each of 100,000 lines, and very long graphemes and lines. The slowest was 50 MB of blank lines, at 3.3 s.

### Bugs, worst first
These use the defaults, and the given script is the right answer in each.

**1. A slide cuts an amount or a word that the given script kept whole.** With `prose.by_char`:

| Given | Tidied |
|-|-|
| `It costs [+$5.50, not +]$5.` | `It costs $5.[+50, not $5.+]` |
| `Fees. 500 [+or 1,500 +]people` | `Fees. [+500 or 1,+]500 people` |
| `We [+can't, but you +]can`, then a new line | `We can[+'t, but you can+]` |

NOTES.md says that an insertion or a removal "with an end inside a word scores less than one with both ends between words, however good its other end", and README.md says that `can't` and `1,250.00` are each one word. The first also happens as a removal and with `prose.by_token`, and `do_it` is cut like `can't`. In each, the other end lands on the edge of a sentence, a line or the text. Whole words keeps the first as it was given, but NOTES.md's rule doesn't depend on a cut rule.

**2. A new branch starts with the old branch's last line.** By lines, with `indented.by_line`:

    Given                Tidied
      if a:                if a:
        x()                  x()
        log()            +   log()
    + elif b:            + elif b:
    +   y()              +   y()
    +   log()                log()
      else:                else:
        z()                  z()

README.md says that the score favors the ends of blocks, and the owner has called this shape a fault for `end if`. It also happens with `except B:` before `finally:`, a shell's `elif` before `fi`, and `} else {` before `}`. `diff.items` gives the right answer for all four. In Python's standard library, 90 branches end with the same line as the one above and have another branch below, and 77 of them were moved up like this. Unlike bugs 1 and 2 of the review below, these are closing lines that the score knows.

**3. After a byte order mark, a new first paragraph starts midway.** Here `␣` is U+FEFF, which many Windows programs put at the start of a file, and `¶` is a blank line. By characters or by tokens, with or without whole words, `␣[+The sun set.¶+]The dog sat.` becomes `␣The [+sun set.¶The +]dog sat.` That's the very confusion that SPEC.md sets out to remove, and without the mark the answer is right. Likewise a zero-width space between words sends a change into them: with `·` for U+200B, `Go·[+cat·+]car·now` becomes `Go·ca[+t·ca+]r·now`.

**4. Lesser: Python's `done, pending = wait(jobs)` counts as a closing line.** NOTES.md allows a comma after the word, but only "as a keyword". After `if a:`, `  x()`, `  log()` and before `done, p = wait(j)`, add `done, p = wait(k)`, `if b:`, `  y()`, `  log()`. Tidied, the addition starts with the old block's `log()`. With `ready` for `done` it stays as given.

### Known gaps, for the owner to decide
- **A new paragraph can stay in pieces, and even show a removal.** By characters, `Go.¶    Title.` to `Go.¶We ate. We left.¶    Title!` through `diff.items` is tidied to `Go.¶[- -][+We ate.+] [+We left.¶  +]  Title[-.-][+!+]`, with growth 2, though `[+We ate. We left.¶+]` would do. It happened to 18 of the 376 paragraphs, and 5 of those grew. By tokens it happened to one. The owner has settled that a whole block isn't moved to join a neighbor, but here the "blocks" are parts of one paragraph.
- **A blank line inside a block outweighs the block's end.** After `if (a) {`, `  x();`, a blank line, `  return;`, `}`, add the same for `b` and `y`, before `z();`. Tidied, the addition starts with the old `return;` and `}`. README.md lists blank lines first, so this looks deliberate. Ten of 425 Perl blocks were spoiled, and the three that I read were of this kind. None were in the other languages.

## 2027-01-07, of 78654e7 (after budgets)
I found two bugs and a lesser fault, all in where `indented.by_line` puts a new block. In each, a script that read well comes back worse, though it's still correct. I found no wrong script, overspent budget, panic or new slow case.

### What I tried
All of it was through a caller that isn't committed.
- Five pairs of real licences by characters, with and without whole words, at about 15 budgets each, and tidied twice.
- 150,000 short random pairs of sentences and of digits, at each even budget below their growth up to 18, against no budget and a budget of 0.
- 7,012 blocks from Python's standard library that could slide, each as a known insertion. All but two came back whole.
- Each kind of closing line in NOTES.md, as people write it.
- CR LF, Unicode spaces, Chinese, Hindi, Persian, Hangul jamo, emoji, flags, empty texts, and a limit and a budget of 2^56.
- Times for 4,000 repeated patterns of edits, a document added to itself, and 8 million characters with 714,000 changes, which took 0.5 to 1.7 s.
- README.md's install command and first example, in a new project.

### Bugs, worst first
These are by lines, with `indented.by_line` and the defaults. The given script adds the lines marked `+`.

**1. A new block starts with the old block's `done`, for many ways of writing a redirection or a comment.**

    Given, and the right answer      Tidied
      start                            start
      for a in 1 2; do                 for a in 1 2; do
        x                                x
      done >/dev/null                + done >/dev/null
    + for b in 1 2; do               + for b in 1 2; do
    +   y                            +   y
    + done >/dev/null                  done >/dev/null
      stop                             stop

NOTES.md says that "a `#` or `--` comment, or a shell's redirection may follow" a closing word, and the owner has called this same shape a fault for `end if`. It also happens with `done <"$f"`, `done >>log`, `done 2>&1`, `done 2> /dev/null`, `done <<EOF`, `done|sort`, `fi >&2` and Lua's `end --note`. With `done > /dev/null` or `end -- note` the answer is right.

**2. A new `try` starts with the old one's `finally`, outside Python.**

    Given, and the right answer      Tidied
      begin                            begin
        try                              try
          A;                               A;
        finally                      +   finally
          Close;                     +     Close;
        end;                         +   end;
    +   try                          +   try
    +     B;                         +     B;
    +   finally                          finally
    +     Close;                           Close;
    +   end;                             end;
      end;                             end;

NOTES.md says that a line closes a block if it starts with `else`, `except` or `finally` as a keyword. It also happens with a bare `except`, with C#'s `finally` above its `{`, and with `finally {` or `else{` on the line after a `}`. With `finally:`, a bare `else` or `else {` the answer is right. In each that I saw, the new block is the last in the one around it.

**3. Lesser: two layouts part a new block from its own lines.** An owner could count these among the rules of thumb, but README.md says that the score favors the ends of blocks.
- With braces on their own lines, add `if (B)`, `{`, `B();`, `}`, `else`, `{`, `Close();`, `}` at the end of a function, after an `if (A)` with the same `else` branch. Tidied, the addition is `{`, `Close();`, `}`, `if (B)`, `{`, `B();`, `}`, `else`.
- In Python, after `try:`, `  if a:`, `    x = f(1,`, `          2)`, `    use(x)` and before `except:`, add `  if b:`, `    x = f(3,`, `          4)`, `    use(x)`. Tidied, the addition starts with the old block's `use(x)`. The two misses in the standard library were of this kind.

### Known gaps, for the owner to decide
These are by characters, with the prose score and the default limit.
- **A budget that's nearly enough can buy nothing.** From GPL-2 to GPL-3, a budget of 10,490 leaves 451 changes, and 10,488 swallows nothing and leaves 4,763, as 0 does. A budget of 5,245 spends 5,244, and 5,243 spends 2. The ticket allows this, and it's the open question in NOTES.md. But a caller can't trade size for readability by raising the budget, and isn't told. I'd answer that question before anyone relies on budgets.
- **A budget can swallow a match that's kept without one,** though the ticket says that it "never makes a match swallowable that isn't today". `0[+011 +]10[-,,0-]11 [+100+]` becomes `0[-10,,011 -][+011 1011 100+]` with no budget, and `[-010,,-][+0011 1+]011 [+100+]` with a budget of 4, which takes in the first `0`. NOTES.md allows it. I saw it in 4 of 294,000 runs on digits, and never in words or licences.
- **An `==` with a tolerance gives a wrong script, with no failure.** If numbers within 1 are equal and every score is 0, `[0]` to `[2, 1]` by adding the 2 is tidied into adding the 1, which `pieces` then refuses. README.md warns of this.

The other stated limits that I tried are as described, and the owner has accepted them: the ninth flag of a row, Chinese under whole words, and a new paragraph that touches an edit. Long runs of zeros, spaces and equal rows took under 0.2 s for 500,000 characters.
