# Reviews

## 2027-01-08, of 328f51f

### Bugs
1. **`mark` saves over its class file when that file is its standard input.**

       echo 'Ann; RARAR; small or step' > class.txt
       gemsort mark 7 - -o class.txt < class.txt

   It should refuse with exit code 2 and leave the file alone, as it does for
   `mark 7 class.txt -o class.txt` and `mark 7 /dev/stdin -o class.txt < class.txt`. TICKET.md says
   that `mark` "goes on refusing to save over its class file". It exits 0 without a word, and
   class.txt now holds the report. The ticks and rules that the teacher typed are lost.

2. **A repeated name is accepted if the two differ only in a character that should be ignored.**

       printf 'Desk 1; RARAR\nDesk\302\2401; RRRRR\n' | gemsort mark 7 -
       printf '\357\273\277Ann; RARAR\n\357\273\277Ann; RRRRR\n' | gemsort mark 7 -

   The first has a no-break space in a name, and a tab does the same. The second is two files with
   byte order marks, joined by `cat`. Each should exit 1 and name line 2 as a repeat: names must all
   be different, NOTES.md says that tabs and no-break spaces count as spaces, and the ticket for
   `mark` says to ignore a byte order mark. Each exits 0, and shows what looks like one pupil with
   both 5/5 and 3/5. Both lines count in "Right by gem".

### For the owner to decide
- **Some wrong rules can't be refuted by `--add`,** as NOTES.md says. In puzzle 2, medium,
  `large and teardrop and (facets or flecks)` fits the examples and is wrong only about Gem 2, which
  can't be added. The verdict doesn't say whether some other gem would refute the rule, so a
  teacher may look for one in vain.
- **A puzzle's name doesn't say which gems were added.** Any one gem gives `Puzzle 7, medium +1`. If
  `mark` gets another gem than the sheet did, its name still matches the sheet's, and `Show A9` can
  point to a gem there that doesn't refute the rule.
- **Everyday English can be read another way, with no warning.** Puzzle 18, easy, hides "it has a
  curved outline". A pupil who writes `it is not a square or triangle` means just that, but is
  `refuted by R2 R5 R6 R7`, since `not` covers only the square. The ticket asked for that.
- **Names are compared and printed as typed.** `Zoé` with a joined accent and with a separate one
  are two pupils. A name such as `Lee, Ann` reads as two in a `Show` line.

### Also tried, with no bug found
- Keys for 48,000 puzzles, 3,000 of them with huge numbers: no panic, no repeated guess, none slower
  than 0.1 s, and the counts of examples and of easy rules are as NOTES.md says.
- test/solve.py on 900 puzzles and test/measure.py on 603. I looked at a sheet and a key.
- `--add` with each of the 96 gems, and every line of `rivals` typed back into `mark`, on puzzle 7 at
  each level.
- Odd rules: stray stops, brackets and commas, deep nesting, and 500 and 501 characters.
- Class files that are empty, cut short, doubled, in UTF-16 or with CR line ends, a report fed back
  in, 100,000 pupils (0.7 s), and 100,000 bad lines.
- `--out` naming the class file through symbolic and hard links, input from pipes, a missing folder
  and a full output device.
