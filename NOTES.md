# Notes

## Open questions
- **Should the sheet ask for brackets with "not" too?** It lets a pupil write `not square or
  triangle`, which `mark` refuses, and it only asks for brackets when "and" meets "or". So the
  teacher has to find out what that pupil meant.

## Rules that must always hold
1. Every example is on the side that the hidden rule requires.
2. The examples knock out every rule in the repertoire but the hidden one. So all rules that fit
   the examples agree on the test gems. The sheet's instructions allow no other rules, so a pupil
   who follows them and fits every example is never marked wrong.
3. There are five different test gems, and none is a copy of an example, even an added one.
4. The key tells the truth: its answers are the hidden rule's, and each wrong guess is refuted by an
   example that's on the sheet and that the guess really gets wrong. A rule's wording has one
   reading, and a label plainly belongs to one gem.
5. A gem's picture shows just the features that it was sorted by, clearly enough to see in print.
6. The same number, level and added gems always give the same puzzle, in later builds too, so a key
   matches a sheet that was printed earlier.
7. `mark` calls a rule right exactly when it sorts every gem as the hidden rule does, however it's
   worded. Every gem named in a verdict is one that the rule really sorts wrongly.
8. Any rule that a key or `rivals` prints can be typed back in, and means the same.
9. Each refuted pupil is in exactly one `Show` line, whose example refutes their rule.
10. A class file with a bad line gets no report, printed or saved, and every bad line is named.
11. An added gem is drawn as described, on the side that the hidden rule requires.
12. Adding gems never changes the hidden rule, an older example's label or a pupil's score.
13. If a gem can't be added, nothing is printed or saved.
14. `mark --out` never replaces a class file that `mark` would accept.
15. No report has the same name twice, compared as README.md says.

## Other rules that a user would notice
- A "simple" rule is any in the repertoire, so the examples leave just one standing. An easy sheet
  has to rule out every small exception, and has 26 to 33 examples, where a hard one has 10 to 17.
- The key ranks wrong guesses of each length by the percentage of accepted examples that they miss,
  plus that of rejected ones, each rounded down, plus 0 to 30 for how odd each condition is. The
  lowest sum wins, even over a plainer guess that fits more examples. README.md has the details.
  They're chosen before any gem is added, and each keeps the example that's drawn beside it.
- A hidden rule uses only plain conditions, and puts at least 12 of the 96 gems on each side. Odd
  ones, such as "has 0 or 3 flecks", appear only in competing rules.
- Different numbers can hide the same rule. There are only 25 easy ones.
- Each tray has at least five examples, and every value of every feature appears in some example.
- Pairs aren't marked on the sheet. The key names up to three for each feature of the rule. A pair
  with an added gem counts too, and can take the place of an older one.
- Two or three of the test gems are accepted, in no set order.
- `rivals` lists short rules first, and among those of one length, the ones that miss least.
- All the gems of a puzzle have one color, which depends only on its number.
- A page that would overflow A4 shrinks as a whole, so that gems of one size still look alike.
- `mark` refuses to replace a class file before it looks at any added gem or bad line, and looks
  again just before it saves. The file's first line counts even if it isn't UTF-8 or has a bad rule.
- If `mark` can't read the file that `--out` would replace, it leaves it alone and exits with 1.
- In a class file, tabs and no-break spaces count as spaces, and those around a rule don't count
  toward its 500 characters. A line is bad if it isn't UTF-8, or has a third semicolon.
- A name's no-break spaces are U+00A0, the narrow one (U+202F) and the figure space (U+2007).
- If a bad line can be split into its fields, its message covers each one that's wrong. A repeated
  name makes the later line bad, and not the first.
- `not square or not triangle` and `not square or (triangle)` need no more brackets, since what
  follows the `or` isn't a bare condition. Of several unclear places in a rule, the first is named.
- A rule's closing full stop may have spaces before it.
- `--add` takes just the words that `mark` prints, in that order, so `no flecks` and `1 flecks` are
  refused. Words need some space between them, and commas need none.
- Only the first gem that can't be added is reported, and `mark` does that before it reads its FILE.
