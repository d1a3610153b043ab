# Guess the Sorting Rule

`gemsort` makes puzzles for teaching pupils to form and test guesses, and marks their answers.

A puzzle's sheet has two boxes of gems, called *trays*. A hidden rule accepted the gems in one tray,
and rejected those in the other. Pupils work out the rule from these *examples*. Then they tick
"Accepted" or "Rejected" for five new gems, the *test gems*, and write down their rule.

Gems vary in four *features*: outline (round, teardrop, square, triangle), size (small, large),
facets (none, star, step) and flecks (0 to 3). That makes 96 different gems.

## Making a sheet and its key
Run these commands in this folder. They build the program, and draw puzzle 7.

    stet build -o tmp/gemsort
    tmp/gemsort sheet 7 --out tmp/sheet.svg
    tmp/gemsort key 7 --out tmp/key.svg

The sheet is for the pupils. The key is for you: it gives the rule and the answers, and refutes five
likely wrong guesses. Open the files in a browser to print them. The pages are A4, so on US Letter,
choose "fit to page".

Any whole number from 0 to 9223372036854775807 names a puzzle. Add `--level easy` for a rule about
one feature, or `--level hard` for three. The default, `medium`, uses two. Use the same number and
level for a sheet and its key. Both are printed at the top of each page.

## Marking a class
Type a line `NAME; TICKS; RULE` for each pupil, in a UTF-8 file. Names must all be different. The
ticks are five of `A` (accepted), `R` (rejected) or `-` (blank), for the test gems in order. The
rule may be left off. Then give `mark` that class file, with the sheet's number and any `--level`.

    cat > tmp/class.txt <<END
    Desk 1; RARAR; it is small or it has step facets
    Desk 2; RARRR; small
    Desk 3; RARAR; not large
    Desk 4; ra-ar
    Desk 5; RRRAR; step
    END
    tmp/gemsort mark 7 tmp/class.txt

It prints this report. As on the sheet, the examples are labeled from A1 in the Accepted tray and
from R1 in the Rejected one, and the test gems are Gem 1 to Gem 5.

    Puzzle 7, medium
    Desk 1: 5/5; right rule
    Desk 2: 4/5; refuted by A2 A3 A6 A7
    Desk 3: 5/5; refuted by A2 A3 A6 A7; against own rule: Gem 4
    Desk 4: 4/5; no rule
    Desk 5: 4/5; refuted by A1 A4 A5 A8
    Right by gem: 5 4 4 4 5
    Same wrong rule: Desk 2, Desk 3
    Show A2 to Desk 2, Desk 3
    Show A1 to Desk 5

Desk 3 has five right ticks, but their rule gets four examples wrong, and their tick for Gem 4
doesn't follow from it. If no example refutes a wrong rule, its verdict names a test gem, or else
describes another gem, as in `fits the examples, but wrongly accepts Gem 4`. The last lines are for
the next lesson. They say how many pupils got each gem right, whose wrong rules mean the same, and
which example to show to whom.

If any line is bad, there's no report, and you're told what to correct on each.

### How to type a rule
A rule is what follows "a gem is accepted if", and may end with a full stop. It has up to 500
characters in all, in upper or lower case, and may use a feature any number of times. It's made of
*conditions*, each about one feature:
- `round`, `teardrop`, `square`, `triangle`, `small`, `large`
- `star` or `star facets`, `step` or `step facets`, `facets` (of either kind), `no facets`
- `flecks` (at least one), `no flecks`, and exactly `0 flecks`, `1 fleck`, `2 flecks`, `3 flecks`
- any of the 36 that the program itself prints, typed whole, such as `it has 1 or 3 flecks`

Join them with `and` or `or`. Mixing the two needs brackets: `triangle or (square and 1 fleck)`.
`not` covers just the next condition, bracket or `not`. So `not small and star` is a large gem with
star facets, and `not (small and star)` is any gem but a small one with star facets.

`not square or triangle` has two readings, so it needs brackets too. Ask the pupil what they meant,
and type `not (square or triangle)` or `(not square) or triangle`.

## Answering a guess that isn't in the key
The program knows 16,132 rules, its *repertoire*. They're all those that join up to three conditions
on different features by "and" and "or", such as "it is large and (it is round or it has no
flecks)". `rivals` lists every one but the hidden rule, with the examples that refute it.

    tmp/gemsort rivals 7 | head

## Adding an example
When a class is stuck, or a wrong rule fits every example, hand out the sheet again with another
gem on it. Say that a verdict for puzzle 9, easy, is `fits the examples, but wrongly rejects small
triangle, no facets, 1 fleck`:

    tmp/gemsort sheet 9 --level easy --add "small triangle, no facets, 1 fleck" --out tmp/again.svg

This sheet is named `Puzzle 9, easy +1`. The gem is last in the Accepted tray, as A13. Give the same
`--add` to `key`, `rivals` and `mark`, and it counts as an example there too, so the verdict is now
`refuted by A13`. The rule, the older labels and the scores don't change. Nor do the key's five
guesses, or the example that's drawn beside each.

Write a gem as `mark` describes one, in upper or lower case: its size and outline, then `no facets`,
`star facets` or `step facets`, then `0 flecks`, `1 fleck`, `2 flecks` or `3 flecks`. You can give
`--add` up to three times. Labels follow the order given, so use the same order in each command.

If a gem can't be added, you're told why, and nothing is printed or saved. That happens if it's
badly described, a fourth one, given twice, already an example, or a test gem.

## Fine points
### Options and exit codes
Every command takes `--level` (or `-l`), `--add` and `--out` (or `-o`), and prints what it makes if
there's no `--out`. Given `-` in place of a class file, `mark` reads standard input.

The exit code is 2 for a wrong command line, a gem that can't be added, or a report that would
replace a class file. It's 1 if the output can't be saved, or if the class file can't be read, has a
bad line or has no pupils.

### Which files are replaced
`mark` won't save its report over a class file. It refuses if `--out` is the file that it's reading,
by name or as standard input, or is any ordinary file whose first nonblank line has a name and five
ticks as its first two fields. It says that a class file would be replaced, and leaves the file
untouched. Other files, such as old reports, are replaced, and the other commands replace any file.

### When two names are the same
In comparing names, any run of spaces, tabs and no-break spaces counts as one space. Byte order
marks are dropped from the start of any line, even a blank one, so you can join files. Otherwise
names are compared and printed as typed, accents and commas included.

### When `not` needs brackets
A line is bad if a condition contains `not` or directly follows it, and next come `or` and a
condition on the same feature. So `it is not a square or triangle` and `not star or step` are bad,
and `not square or small` is fine. That's the only check for a second reading, so
`no facets or flecks` means `(no facets) or flecks`.

### How the key's guesses are ranked
Each wrong rule gets points, and the fewer it has, the likelier it is. They're the sum of:
- the percentage of the accepted examples that it gets wrong, rounded down
- the percentage of the rejected examples that it gets wrong, rounded down
- 0, 10, 20 or 30 for each of its conditions, from a plain one such as "is small" to an odd one such
  as "has 0 or 3 flecks". That's ten times its `oddness` in src/conditions.stet.

The key shows the best two with one feature, the best two with two, and the best one with three,
going by the examples before any is added. A tie goes to the rule that's earlier in the repertoire.

The two trays count equally, whatever their sizes, so the key may leave out a guess that's plainer
and fits more examples. `key 165` shows "it has no star facets", which misses six of the ten
rejected gems (60 + 10 points), and not "it has step facets", which misses four of the five accepted
ones (80 points).

## What's proved
`stet prove --thorough` checks the proofs. They cover what the program works out, and not what it
reads or writes.

These hold for every puzzle that's made, with or without added gems (src/puzzles.stet):
- The hidden rule is in the repertoire, uses as many features as the level says, has no odd
  condition such as "has 0 or 3 flecks", and puts at least 12 of the 96 gems on each side.
- Every example is in the tray that the hidden rule requires, and none is repeated.
- Each tray has at least five examples, and every outline, size, kind of facets and number of flecks
  appears in some example.
- For each feature of the rule, there's a *pair*: two examples in opposite trays that differ in that
  feature alone.
- No other rule in the repertoire fits all the examples.
- A pupil who follows a rule that fits all the examples gets all five test gems right, as long as it
  joins up to three of the 36 conditions by "and" and "or", each on a different feature.
- There are five different test gems, and none is a copy of an example. Two or three are accepted.
- The key has five wrong guesses from the repertoire. Each comes with an example that it gets wrong,
  and a true count of how many it gets wrong.
- Each of those guesses gets at least one test gem wrong. That holds because it's checked on every
  attempt at a puzzle. If the check fails, or the examples leave too few gems for the test, the
  program starts another attempt.

These hold for every gem that a teacher asks to add (`Puzzle.add`):
- It's added unless it's already an example, is a test gem or would be the fourth.
- It goes last in the tray that the hidden rule requires, and every older example keeps its label.
- The hidden rule and the test gems don't change, so no pupil's score does. The key keeps its five
  wrong guesses, in the same order.

These hold for every class (src/pupils.stet, src/marks.stet and src/lesson.stet):
- A class file that's accepted has no two pupils whose names count as the same.
- A pupil's score is the number of their ticks that are right.
- A rule is called right exactly when it sorts all 96 gems as the hidden rule does.
- Every gem in a verdict is one that the rule sorts wrongly. "Refuted by" lists every example that
  it gets wrong. "Fits the examples" is said only if it gets none wrong, and names the first test
  gem that it gets wrong, if there is one.
- Each refuted pupil is in exactly one `Show` group, whose example refutes their rule. No other
  pupil is in any.

## What's only tested
`stet test --thorough --scripts` runs the tests in src/ and the scripts in test/.

These are tested of puzzles:
- A puzzle is found for every number. The program would stop, and make none, if it found no pair for
  a feature or no gem that tells two rules apart.
- A number gives the puzzle that it gave in earlier builds. src/reprints.tests pins the rule, the
  examples and the test gems of 159 puzzles.
- Each condition, and "and", "or" and "not", mean what their words say, and no condition is missing.
- Most examples are in a pair. The order of the gems gives away neither the pairs nor the answers.
- The five wrong guesses are all different, and are ranked as described above.

These are tested of the pages:
- Their pictures, labels and words show the puzzle truly. test/solve.py solves 75 sheets from their
  pictures alone, with its own list of rules, and checks their keys. It then adds up to three gems
  to each, and checks that they're drawn as described, take the next labels, and count in the key
  and, for three sheets, in `rivals`.
- The sheet's instructions allow just the rules in the repertoire, and no rule's wording can be
  grouped in two ways. The tests look for certain phrases, and no pupil has tried them.
- A pupil can see each feature. test/measure.py measures 78 sheets and their keys at printed size:
  large gems are at least 1.4 times as big as small ones, flecks are dark and apart, facets show,
  each caption is nearest to its own gem, nothing overlaps or leaves the paper, and color is no
  clue. It works from the SVG's geometry, and takes text to be as wide as in DejaVu Sans, which is
  wider than the Helvetica or Arial that the pages ask for. Each page is measured again with three
  gems added to the fuller tray.

These are tested of what you type:
- Your options, class file and typed rules are read as you wrote them, and names are compared as
  described above.
- Each of the 96 gems is read back from its description. If one can't be added, the reason is
  given, and nothing is printed or saved.
- Any rule that a key or `rivals` prints can be typed back in, and means the same.
  src/formulas.tests tries all 16,132 on all 96 gems.
- A `not` that could reach across `or` to the same feature is refused, and other rules keep their
  meanings. src/formulas.tests tries every two conditions.
- Every bad line of a class file is named, and then no report is printed or saved.

These are tested of the report:
- It lists each pupil once, and its words and their order show what was worked out. "Against own
  rule", "Right by gem" and "Same wrong rule" are true, and each `Show` line takes the example that
  refutes the most. test/mark.py marks 32 made-up classes from the sheets' pictures, half of them
  with added gems, and compares every line. The largest have ten thousand pupils with rules of
  nearly 500 characters, and each has to take under ten seconds.
- `mark --out` never replaces a class file. src/class_guard.tests tries generated ones, and
  test/run.sh tries pipes, links and redirected input. It can't protect one that another program
  saves in the instant between its last look and its own save.
