# Guess the Sorting Rule

`gemsort` makes puzzles for teaching pupils to form and test guesses. A hidden rule sorts gems into
accepted and rejected. Pupils work it out from the examples, and then sort five new gems.

    stet build -o tmp/gemsort
    tmp/gemsort sheet 7 -o tmp/sheet.svg    # the pupils' page, A4
    tmp/gemsort key 7 -o tmp/key.svg        # the rule, the answers, and five wrong guesses refuted
    tmp/gemsort rivals 7 | head             # each competing rule, and the examples against it
    tmp/gemsort sheet 12 --level hard > tmp/hard.svg

Any whole number from 0 up names a puzzle. `--level` is `easy`, `medium` (the default) or `hard`,
for a rule with one, two or three features. Use the same number and level for a sheet and its key:
both are printed at the top of each. The exit code is 2 for a wrong command line, and 1 if the
output can't be saved.

Gems vary in outline (round, teardrop, square, triangle), size (small, large), facets (none, star,
step) and flecks (0 to 3). The repertoire has 16,132 rules: all that join up to three conditions on
different features by "and" and "or", such as "it is large and (it is round or it has no flecks)".

## What's proved
For every puzzle that's made (see the claims in src/puzzles.stet):
- Every example is on the side that the hidden rule requires.
- No other rule in the repertoire fits the examples, so all that fit agree on the test gems.
- There are five different test gems, and none is a copy of an example.
- Each wrong guess that's chosen for the key comes with an example that it sorts wrongly.

## What's only tested
- The proofs are about a puzzle before it's drawn. That the pages show it truly, that each rule
  means what its words say, and that the repertoire is complete, are tested by test/solve.py. It
  solves 75 sheets from their pictures alone, with its own list of rules, and checks their keys.
- A puzzle is always found, and the same number and level give the same one.
- Most examples are in a pair that differs in one way, with a pair for each feature of the rule.
- The key has five wrong guesses, and each gets at least one test gem wrong.
