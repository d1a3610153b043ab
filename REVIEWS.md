# Reviews

## 2027-01-08, of 328f51f

### Bugs
1. **`mark` saves over its class file when that file is its standard input.**

       echo 'Ann; RARAR; small or step' > class.txt
       gemsort mark 7 - -o class.txt < class.txt

   It should refuse with exit code 2 and leave the file alone, as it does for
   `mark 7 class.txt -o class.txt` and `mark 7 /dev/stdin -o class.txt < class.txt`. TICKET.md says
   that `mark` "goes on refusing to save over its class file". It exits 0 without a word, and
   class.txt now holds the report. The ticks and rules that the teacher typed are lost.

2. **A repeated name is accepted if the two differ only in a character that should be ignored.**

       printf 'Desk 1; RARAR\nDesk\302\2401; RRRRR\n' | gemsort mark 7 -
       printf '\357\273\277Ann; RARAR\n\357\273\277Ann; RRRRR\n' | gemsort mark 7 -

   The first has a no-break space in a name, and a tab does the same. The second is two files with
   byte order marks, joined by `cat`. Each should exit 1 and name line 2 as a repeat: names must all
   be different, NOTES.md says that tabs and no-break spaces count as spaces, and the ticket for
   `mark` says to ignore a byte order mark. Each exits 0, and shows what looks like one pupil with
   both 5/5 and 3/5. Both lines count in "Right by gem".

### For the owner to decide
- **Some wrong rules can't be refuted by `--add`,** as NOTES.md says. In puzzle 2, medium,
  `large and teardrop and (facets or flecks)` fits the examples and is wrong only about Gem 2, which
  can't be added. The verdict doesn't say whether some other gem would refute the rule, so a
  teacher may look for one in vain.
- **A puzzle's name doesn't say which gems were added.** Any one gem gives `Puzzle 7, medium +1`. If
  `mark` gets another gem than the sheet did, its name still matches the sheet's, and `Show A9` can
  point to a gem there that doesn't refute the rule.
- **Everyday English can be read another way, with no warning.** Puzzle 18, easy, hides "it has a
  curved outline". A pupil who writes `it is not a square or triangle` means just that, but is
  `refuted by R2 R5 R6 R7`, since `not` covers only the square. The ticket asked for that.
- **Names are compared and printed as typed.** `Zoé` with a joined accent and with a separate one
  are two pupils. A name such as `Lee, Ann` reads as two in a `Show` line.

### Also tried, with no bug found
- Keys for 48,000 puzzles, 3,000 of them with huge numbers: no panic, no repeated guess, none slower
  than 0.1 s, and the counts of examples and of easy rules are as NOTES.md says.
- test/solve.py on 900 puzzles and test/measure.py on 603. I looked at a sheet and a key.
- `--add` with each of the 96 gems, and every line of `rivals` typed back into `mark`, on puzzle 7 at
  each level.
- Odd rules: stray stops, brackets and commas, deep nesting, and 500 and 501 characters.
- Class files that are empty, cut short, doubled, in UTF-16 or with CR line ends, a report fed back
  in, 100,000 pupils (0.7 s), and 100,000 bad lines.
- `--out` naming the class file through symbolic and hard links, input from pipes, a missing folder
  and a full output device.

## 2027-01-08, second review, of 7530467

The code hasn't changed since the review above, so its two bugs still stand. I looked where it
didn't, and found no wrong example, answer, score or verdict.

### Bugs
1. **Minor: the key can leave out a wrong guess that's both closer and plainer than one it shows.**

       gemsort key 165 | grep -A1 'Accepted if it has no star facets\.'
       gemsort rivals 165 | head -1

   README.md says of the five guesses that "none keeps out a closer and plainer one of its length",
   and NOTES.md says that a guess is likelier "the more examples it fits and the plainer its
   conditions are". So "it has step facets", which fits 11 of the 15 examples and comes first in
   `rivals`, should beat "it has no star facets", which fits 9. The key shows only the second.
   This happens in 21 of the medium puzzles from 0 to 999, and in no easy or hard one of those.
   The owner has settled on today's ranking, and printed keys depend on it, so it may be those two
   sentences that are wrong.

### For the owner to decide
- **The sheet never mentions brackets, but 88% of hard rules need them.** A pupil who solves puzzle
  12, hard, may write `2 flecks and large or not step`, as the sheet allows. `mark` then gives the
  class no report until the teacher adds brackets, and where they go decides whether it's right.
- **A forgotten `--level` marks the class against another puzzle.**
  `Ann; RAAAR; 2 flecks and (large or not step)` gets `5/5; right rule` from `mark 12 - -l hard`,
  and `2/5; refuted by …` from `mark 12 -`. Only the word "medium" in the first line shows the slip.
- **`--out` replaces another class's file without a word,** as NOTES.md allows. With class files
  7a.txt and 7b.txt, `mark 7 -o 7?.txt` exits 0, and 7a.txt then holds the report on 7b.txt.
- **Missing a whole feature often costs no mark.** In 424 of the first 1,000 hard puzzles, a rule
  made of just two of the three hidden conditions gets 5/5. One is `it has a curved outline or star`
  in puzzle 0. In 17 of the first 1,000 medium ones, such as 20, half of the rule does.
- **Easy puzzles soon repeat a rule,** as NOTES.md says. Numbers 1 and 8 both hide "it is not a
  square", and 27 and 28 both hide "it is not round".
- **"Any whole number from 0 up" stops at 9223372036854775807.** A larger one is clearly refused.

### Also tried, with no bug found
- About 60 command lines: odd numbers, options that are repeated, joined or misplaced, and file
  names that have dashes or wildcards or aren't UTF-8.
- Saving: twelve commands writing one file at once, 300 runs sent a signal at different moments, a
  file size limit, a dangling link, and keeping a file's permissions. `--out` never left half a file.
- Closed and non-blocking streams, a terminal, input that comes a byte at a time, and 10 MB lines.
- Class files with a spreadsheet's header, quotes or empty rows, and names that look like a report.
- Earlier builds, on 600 puzzles: sheets, keys and `rivals` match those from before `--add`
  (416d205) byte for byte, and the gems and labels match the first finished version's (651f7c0).
- On those puzzles, passing the gem in a verdict to `--add`, three times over. Each refuted the
  pupil that it should, and no score changed.
- On 9,000 puzzles: no two at a level are the same, all 20 patterns of answers come about equally
  often, and at least three quarters of each sheet's examples are in a pair.
- Four pages on screen in Chromium, including a shrunken sheet in pure black and white, and the
  longest puzzle name in a wide font. I didn't try printing.
