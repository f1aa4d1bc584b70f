# Notes

## Open questions
None.

## Rules that must always hold
1. The tidied script still turns the first sequence into exactly the second.
2. Every correct script is accepted, and every incorrect one is refused.
3. No change in a tidied script could slide to a clean position that scores better. Of clean positions that tie, it has the last. A change is clean if the cut rule allows its start and its finish in both sequences, so with no rule every change is.
4. Tidying a tidied script, with the same score, cut rule, limit and budget, changes nothing.
5. The reported growth is exactly how many more items the script removes and adds.
6. Tidying always finishes, whatever the score and the cut rule.
7. Only the neighbors and matches that README.md describes are joined or swallowed. A tidied script has none of them left, but for the matches that a budget leaves.
8. `from_edits` and `from_diff` keep each change where its source put it. The pieces of a script spell out both sequences, with what a change removes before what it adds.
9. A join never gives a change an end that scores less than the worst end of the two that it joined.
10. Every change in a tidied script is clean.
11. A script whose changes were all clean is never widened. So no slide, join or swallow turns clean changes into one that isn't.
12. Swallowing never adds more than the budget. So with no cut rule, the growth is never more than the budget.
13. A budget changes nothing if swallowing would cost no more than that without it.
14. With the prose score and no cut rule, a slide never moves an insertion or a removal that has both ends between words to where it has an end inside one.

## Other rules
### Tidying
- A change that removes and adds nothing is accepted, and dropped. It's never widened, even where the cut rule forbids a cut.
- A replacement slides only as far as both what it removes and what it adds repeat.
- A change that comes just after one that slid waits for the next pass, by when the two may have been joined.
- Changes that touch always become one, before anything asks whether they're clean. That goes for whole blocks too, and for a change that slid up to its neighbor, however bad an end it then has.
- Of two neighbors, the earlier one moves to join the other if it may. If not, the later one does, if it may. If neither may, the match between them may still be swallowed.
- Under a budget, a match is judged by the changes that are beside it at the time. Leaving one match can change how others slide and join, so now and then a match is swallowed that would have been kept with no budget. It still has to pass the same test.

### Prose
- An insertion or a removal with an end inside a character scores less than one with both ends merely inside words, however good its other end.
- The boundary after a byte order mark (U+FEFF) that opens the text scores as the start of the text does. A zero-width space (U+200B) counts as a space.
- An empty token counts as one of the 16 that are looked at on each side of a boundary. Whole words may allow a cut beside a grapheme of about 16 Chars, and the prose score then takes that cut to be between words.
- In a word, the underscore, the comma and the full stop are just `_`, `,` and `.`, and not their wide or Arabic forms. A word may go on across several marks, each between its own two letters or digits, as in `rock'n'roll`.

### Indented text
- A tab indents to the next multiple of 8 columns.
- The boundary before a branch is natural. Where a new branch and the one above hold only plain, indented statements, with no nested block or blank line, the addition is the new branch.
- A line closes the block above it if it starts in one of these ways. Only `end` and the kind of block after it may be in any letter case. A word is *whole* if no underscore, and no letter or digit of any script, comes straight after it.

  | It starts with | And then has | It also starts a branch |
  |-|-|-|
  | `else`, `elif`, `except` or `finally` | Nothing, or a space, a tab, `:`, `(` or `{` | Yes |
  | `}` | `{` at its end | Yes |
  | A closing bracket or tag | Anything else | No |
  | `end`, `fi`, `done`, `esac` or `else` | Nothing, or a closing bracket, a comma, a semicolon, a `#` or `--` comment, or a shell's redirection or pipe | Only if the first row fits too |
  | `end`, with or without spaces or tabs after it | The whole word `if`, `for`, `foreach`, `while`, `do`, `loop`, `case`, `select`, `function`, `sub` or `module`, and then anything | No |
  | The whole word `#endif` | Anything | No |

- After a closing word, a redirection or a pipe needs no space on either side, and a `--` comment needs one on one side only. A redirection may begin with a number, which does need a space before it, since `done2` is a name. The operators are Bash's, so `&>` and `<<-` count, and `<-`, `>=`, `|=` and `||` don't.
