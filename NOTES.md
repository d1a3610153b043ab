# Notes

## Rules that must always hold
1. Every example, even an added one, is on the side that the hidden rule requires.
2. The examples knock out every rule in the repertoire but the hidden one. So all rules that fit
   the examples agree on the test gems. The sheet's instructions allow no other rules, so a pupil
   who follows them and fits every example is never marked wrong.
3. There are five different test gems, and none is a copy of an example, even an added one.
4. The key tells the truth: its answers are the hidden rule's, and each wrong guess is refuted by an
   example that's on the sheet and that the guess really gets wrong.
5. A gem's picture shows just the features that it was sorted by, which for an added gem are those
   described. They're clear enough to see in print, and a label plainly belongs to one gem.
6. Any rule that a key or `rivals` prints has one reading, and means the same if typed back in.
7. The same number, level and added gems always give the same puzzle, in later builds too, so a key
   matches a sheet that was printed earlier.
8. Adding gems never changes the hidden rule, an older example's label or a pupil's score.
9. `mark` calls a rule right exactly when it sorts every gem as the hidden rule does, however it's
   worded. Every gem named in a verdict is one that the rule really sorts wrongly.
10. Each refuted pupil is in exactly one `Show` line, whose example refutes their rule.
11. No report has the same name twice, compared as README.md says.
12. If a gem can't be added or a class file has a bad line, no page, list or report is printed or
    saved. When a class file is refused, every bad line is named.
13. `mark --out` never replaces a class file that `mark` would accept.

## Other rules that a user would notice
### Puzzles and pages
- What SPEC.md calls a "simple" rule is any in the repertoire. So an easy sheet has to rule out
  every small exception, and has 26 to 33 examples, where a hard one has 10 to 17.
- Different numbers can hide the same rule. There are only 25 easy ones.
- Pairs aren't marked on the sheet. The key names up to three for each feature of the rule. A pair
  with an added gem counts too, and can take the place of an older one.
- `rivals` lists short rules first, and among those of one length, the ones that miss least.
- All the gems of a puzzle have one color, which depends only on its number.
- A page that would overflow A4 shrinks as a whole, so that gems of one size still look alike.

### Class files
- `mark` refuses to replace a class file before it looks at any added gem or bad line, and looks
  again just before it saves. The file's first line counts even if it isn't UTF-8 or has a bad rule.
- If `mark` can't read the file that `--out` would replace, it leaves it alone and exits with 1.
- In a class file, tabs and no-break spaces count as spaces, and those around a rule don't count
  toward its 500 characters. A line is bad if it isn't UTF-8, or has a third semicolon.
- A name's no-break spaces are U+00A0, the narrow one (U+202F) and the figure space (U+2007).
- If a bad line can be split into its fields, its message covers each one that's wrong. A repeated
  name makes the later line bad, and not the first.

### Typed rules
- `not square or not triangle` and `not square or (triangle)` need no more brackets, since what
  follows the `or` isn't a bare condition. Of several unclear places in a rule, the first is named.
- A rule's closing full stop may have spaces before it.

### Added gems
- `--add` takes just the words that `mark` prints, in that order, so `no flecks` and `1 flecks` are
  refused. Words need some space between them, and commas need none.
- Only the first gem that can't be added is reported, and `mark` does that before it reads its FILE.
