# Notes

## Open questions
- **Which rules are "simple"?** SPEC.md doesn't say. Here it's the whole repertoire: up to three
  conditions, each on a different feature, joined by "and" and "or". So the examples leave just one
  rule standing. The price is that a one-feature puzzle has the most examples, since it has to rule
  out every small exception, such as "large, unless it's round with two flecks". An easy sheet has
  26 to 33, and a hard one 10 to 17. And a rule that uses a feature twice, such as "a triangle, or a
  square with one fleck", can still fit the examples and miss a test gem, so the sheet tells pupils
  that each part is about a different feature.
- **Which wrong guesses are "likeliest"?** There's no data from pupils. A guess counts as likelier
  the more examples it fits and the plainer its conditions are. The key takes the best two with one
  feature, the best two with two, and the best one with three. Some are weak: on an easy key, a
  one-feature guess may fit just half of the examples, or be as odd as "has 1 or 3 flecks". The test
  gems are picked to catch these guesses, so a new ranking, like a wider repertoire, would change
  the puzzles and break rule 6.
- **Is A4 the only paper?** SPEC.md names none. On US Letter, Chromium prints a sheet or a key on
  two pages unless it's scaled down. The alternative is a `--paper` option.

## Rules that must always hold
1. Every example is on the side that the hidden rule requires.
2. The examples knock out every rule in the repertoire but the hidden one. So all rules that fit
   the examples agree on the test gems. The sheet's instructions allow no other rules, so a pupil
   who follows them and fits every example is never marked wrong.
3. There are five different test gems, and none is a copy of an example.
4. The key tells the truth: its answers are the hidden rule's, and each wrong guess is refuted by an
   example that's on the sheet and that the guess really gets wrong. A rule's wording has one
   reading, and a label plainly belongs to one gem.
5. A gem's picture shows just the features that it was sorted by, clearly enough to see in print.
6. The same number and level always give the same puzzle, in later builds too, so a key matches a
   sheet that was printed earlier.

## Other rules that a user would notice
- A hidden rule uses only plain conditions, and puts at least 12 of the 96 gems on each side. Odd
  ones, such as "has 0 or 3 flecks", appear only in competing rules.
- Different numbers can hide the same rule. There are only 25 easy ones.
- Each tray has at least five examples, and every value of every feature appears in some example.
- Pairs aren't marked on the sheet. The key names up to three for each feature of the rule.
- Two or three of the test gems are accepted, in no set order.
- `rivals` lists short rules first, and among those of one length, the ones that miss least.
- All the gems of a puzzle have one color, which depends only on its number.
- A page that would overflow A4 shrinks as a whole, so that gems of one size still look alike.
- `--out` replaces a file that's already there.
