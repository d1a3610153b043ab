# Guess the Sorting Rule

`gemsort` makes puzzles for teaching pupils to form and test guesses. A hidden rule sorts gems into
accepted and rejected. Pupils work it out from the examples, and then sort five new gems.

    stet build -o tmp/gemsort
    tmp/gemsort sheet 7 -o tmp/sheet.svg    # the pupils' page, A4
    tmp/gemsort key 7 -o tmp/key.svg        # the rule, the answers, and five wrong guesses refuted
    tmp/gemsort rivals 7 | head             # each competing rule, and the examples against it
    tmp/gemsort sheet 12 --level hard > tmp/hard.svg

Any whole number from 0 up names a puzzle. `--level` is `easy`, `medium` (the default) or `hard`,
for a rule with one, two or three features. Use the same number and level for a sheet and its key:
both are printed at the top of each. The exit code is 2 for a wrong command line, and 1 if the
output can't be saved. The pages are A4. To print on US Letter, choose "fit to page".

Gems vary in outline (round, teardrop, square, triangle), size (small, large), facets (none, star,
step) and flecks (0 to 3). The repertoire has 16,132 rules: all that join up to three conditions on
different features by "and" and "or", such as "it is large and (it is round or it has no flecks)".

## What's proved
For every puzzle that's made (see the claims in src/puzzles.stet):
- The hidden rule is in the repertoire, uses as many features as the level says, has no odd
  condition such as "has 0 or 3 flecks", and puts at least 12 of the 96 gems on each side.
- Every example is on the side that the hidden rule requires, and none is repeated.
- Each side has at least five examples. Between them they show every value of every feature, and
  for each feature of the rule, a pair on opposite sides that differs in that feature alone.
- No other rule in the repertoire fits the examples, and the repertoire is complete. So a pupil
  whose rule fits the examples gets all five test gems right, as long as that rule joins up to three
  of the listed conditions, each on a different feature.
- There are five different test gems, and none is a copy of an example. Two or three are accepted.
- There are five wrong guesses for the key, all from the repertoire. Each comes with an example that
  it sorts wrongly and a true count of those that it misses, and gets at least one test gem wrong.

The proofs stop before a puzzle is drawn or put into words. They take the table in
src/conditions.stet and `Rule.accepts` as what a rule means, and they don't say that the search for
a puzzle ends.

## What's checked as it runs
- That the test gems catch every wrong guess is proved because it's checked on every attempt. If
  they don't, or if the examples leave too few new gems, the program starts another attempt.
- It stops, and makes no puzzle, if it finds no pair for a feature or no gem that tells two rules
  apart. That this never happens is only tested.

## What's only tested
- The pages show the puzzle truly, each rule means what its words say, and no condition is missing
  from the table. test/solve.py solves 75 sheets from their pictures alone, with its own list of
  rules, and checks their keys.
- The sheet's instructions allow just the rules in the repertoire, and no rule's wording can be
  grouped in two ways. The tests look for certain phrases, and no pupil has tried them.
- A pupil can see each feature. test/measure.py measures 78 sheets and their keys at printed size:
  large gems are at least 1.4 times as big as small ones, flecks are dark and apart, facets show,
  each caption is nearest to its own gem, nothing overlaps or leaves the paper, and color is no
  clue. It works from the SVG's geometry, and takes text to be as wide as in DejaVu Sans, which is
  wider than the Helvetica or Arial that the pages ask for.
- A number gives the puzzle that it gave in earlier builds. src/reprints.tests pins the rule, the
  examples and the test gems of 159 puzzles.
- A puzzle is always found.
- The order of the gems gives away neither the answers nor the pairs.
- Most examples are in a pair that differs in one way.
- The five wrong guesses are all different, and none keeps out a closer and plainer one of its
  length.
