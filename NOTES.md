# Notes

## Open questions
None.

## Rules that must always hold
1. The tidied script still turns the first sequence into exactly the second.
2. Every correct script is accepted, and every incorrect one is refused.
3. No change in a tidied script could slide to a clean position that scores better. Of clean positions that tie, it has the last. A change is clean if the cut rule allows its start and its finish in both sequences, so with no rule every change is.
4. Tidying a tidied script, with the same score, cut rule, limit and budget, changes nothing.
5. The reported growth is exactly how many more items the script removes and adds.
6. Tidying always finishes, whatever the score and the cut rule.
7. Only the neighbors and matches that README.md describes are joined or swallowed. A tidied script has none of them left, but for the matches that a budget leaves.
8. `from_edits` and `from_diff` keep each change where its source put it. The pieces of a script spell out both sequences, with what a change removes before what it adds.
9. A join never gives a change an end that scores less than the worst end of the two that it joined.
10. Every change in a tidied script is clean.
11. A script whose changes were all clean is never widened. So no slide, join or swallow turns clean changes into one that isn't.
12. Swallowing never adds more than the budget. So with no cut rule, the growth is never more than the budget.
13. A budget changes nothing if swallowing would cost no more than that without it.
14. With the prose score and no cut rule, a slide never moves an insertion or a removal that has both ends between words to where it has an end inside one.

## Other rules
- A change that removes and adds nothing is accepted, and dropped. It's never widened, even where the cut rule forbids a cut.
- A replacement slides only as far as both what it removes and what it adds repeat.
- Of two neighbors, the earlier one moves to join the other if it may. If not, the later one does, if it may.
- Only a join is refused for its worst end. A slide goes by whether it's clean and then by the total, even if it leaves the change touching a neighbor, and a match that a refused join leaves may still be swallowed.
- A change that comes just after one that slid waits for the next pass, by when the two may have been joined.
- A whole block isn't moved to join a neighbor, but changes that touch are always joined, even whole blocks.
- A wasteful script isn't shortened. If the source replaces "cat" with "car" whole, or even "cat" with "cat", that stays one change.
- A change is never split, or widened just to reach a better score. So a new paragraph that its source left touching an edit still starts midway, as in `The [-cat-][+sun set.¶The dog+] sat`. With no cut rule, `c[-a-][+u+]t` stays inside its word, and the same goes for a source that cuts a character, as in `🇺[-🇸-][+🇦+]`.
- The items before the first change and after the last are never swallowed, though widening may take them in.
- A join may make a change that isn't clean if either of the two wasn't. Changes that touch are joined before anything asks whether they're clean.
- All the changes that aren't clean are widened at once, before any of them slides, joins or swallows again.
- A budget covers what's swallowed both before and after widening. If it's too small for that, the script is widened before anything is swallowed, so none of it goes on items that widening takes in for free.
- Under a budget, a match is never swallowed ahead of an earlier one just because it's cheaper, unless the earlier one alone costs more than the whole budget.
- Under a budget, a match is judged by the changes that are beside it at the time. Leaving one match can change how others slide and join, so now and then a match is swallowed that would have been kept with no budget. It still has to pass the same test.
- The prose score means by a word just what whole words does. An insertion or a removal with an end inside a word scores less than one with both ends between words, however good its other end. The same goes for an end inside a character, against two inside words.
- In prose, the boundary after a byte order mark (U+FEFF) that opens the text scores as the start of the text does. A zero-width space (U+200B) counts as a space.
- A character is what Unicode calls a grapheme, such as a letter with its accents, or a flag.
- The ready-made scores and cut rules look at most 16 Chars, tokens or lines from a boundary, and an empty token counts as one. So by characters they may cut the ninth or a later flag of an unbroken row, which comparing by graphemes avoids. Whole words may also allow a cut beside a grapheme of about that many Chars, and the prose score then takes that cut to be between words.
- For whole words, the underscore, the comma and the full stop are just `_`, `,` and `.`, and not their wide or Arabic forms. A word may go on across several marks, each between its own two letters or digits, as in `rock'n'roll`.
- A tab indents to the next multiple of 8 columns.
- In indented text, a line starts a branch if it begins with `else`, `elif`, `except` or `finally`, and then ends, or goes on with a space, a tab, `:`, `(` or `{`. So does a line that begins with `}` and finishes with `{`.
- The boundary before a branch is natural. Where a new branch and the one above hold only plain, indented statements, with no nested block or blank line, the addition is the new branch.
- A line closes a block if it starts a branch, or starts with a closing bracket or tag, or with the word `end`, `fi`, `done`, `esac` or `else`. A closing bracket, a comma, a semicolon, a `#` or `--` comment, or a shell's redirection or pipe may follow that word.
- That `end` may be in any letter case, but the other closing words may not.
- A redirection or a pipe needs no space on either side, and a `--` comment needs one on one side only. A redirection may begin with a number, which does need a space before it, since `done2` is a name. The operators are Bash's, so `&>` and `<<-` count, and `<-`, `>=`, `|=` and `||` don't.
- A line also closes a block if it starts with `end` and then, as a whole word, one of `if`, `for`, `foreach`, `while`, `do`, `loop`, `case`, `select`, `function`, `sub` or `module`. Both may be in any letter case, with or without spaces or tabs between, and anything may follow. So does a line that starts with `#endif`, in lower case, as a whole word.
- Such a word is whole if no underscore, and no letter or digit of any script, comes straight after it.
