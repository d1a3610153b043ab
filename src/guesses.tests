import ./gems
import ./puzzles { Level, Puzzle }

// These are sorted by "round and large".
const shown = [
  Example { gem: gems.Gem(:round, :large, :star, 0), is_accepted: true },
  Example { gem: gems.Gem(:round, :large, :smooth, 2), is_accepted: true },
  Example { gem: gems.Gem(:round, :small, :star, 0), is_accepted: false },
  Example { gem: gems.Gem(:square, :large, :smooth, 2), is_accepted: false },
]

test "each half of the rule is a likely guess, and is refuted by the gem that lacks the other half" {
  found = likeliest(rules.repertoire(), shown)
  expect found[0] == WrongGuess { rule: :just(:round), counterexample: shown[2], misses: 1 }
  expect found[1] == WrongGuess { rule: :just(:large), counterexample: shown[3], misses: 1 }
  expect found.map(guess => guess.rule.conditions().size) == [1, 1, 2, 2, 3]
}

test "a plain guess beats an odd one, and a close one beats a poor one" {
  found = likeliest([:just(:round_or_triangle), :just(:small), :just(:round)], shown)
  expect found.map(guess => guess.rule) == [:just(:round), :just(:round_or_triangle)]
}

test "a rule that fits isn't called wrong" {
  expect likeliest([:both(:round, :large)], shown).is_empty()
  expect likeliest(rules.repertoire(), []).is_empty()
}

test "a guess that explains no accepted gem comes last, even if it misses fewer examples" {
  lopsided = [
    Example { gem: gems.Gem(:round, :large, :star, 0), is_accepted: true },
    Example { gem: gems.Gem(:round, :small, :star, 0), is_accepted: false },
    Example { gem: gems.Gem(:round, :small, :step, 0), is_accepted: false },
    Example { gem: gems.Gem(:square, :large, :star, 0), is_accepted: false },
  ]
  found = likeliest([:just(:triangle), :just(:round)], lopsided)
  expect found.map(guess => (guess.rule, guess.misses))
    == [(:just(:round), 2), (:just(:triangle), 1)]
}

// How many accepted and rejected examples a rule misses, and how odd it is.
fn flaws(rule: Rule, examples: [Example]) -> [Int; 3] {
  [
    examples.count(example => example.is_accepted and not rule.accepts(example.gem)),
    examples.count(example => not example.is_accepted and rule.accepts(example.gem)),
    rule.oddness(),
  ]
}

test "no guess is passed over for one of its length that's worse in some way and better in none" {
  puzzle = Puzzle(each(0..3), each(Level.all))
  chosen = puzzle.wrong_guesses.map(guess => guess.rule)
  passed_over = rules.repertoire().filter(rule => rule != puzzle.rule and not chosen.has(rule))
  for guess in chosen {
    ours = flaws(guess, puzzle.examples)
    for other in passed_over.filter(rule => rule.conditions().size == guess.conditions().size) {
      theirs = flaws(other, puzzle.examples)
      expect ours == theirs or [0, 1, 2].any(at => ours[at] < theirs[at])
    }
  }
}

test "puzzle 165 passes over a guess that fits more examples, but few accepted ones" {
  puzzle = Puzzle(165, :medium)
  expect (puzzle.side(true).size, puzzle.side(false).size) == (5, 10)
  expect flaws(:just(:not_star), puzzle.examples) == [0, 6, 1]
  expect flaws(:just(:step), puzzle.examples) == [4, 0, 0]
  expect puzzle.wrong_guesses[..2].map(guess => guess.rule)
    == [:just(:two_flecks), :just(:not_star)]
}

test "the guesses are those with the fewest points, as README.md counts them" {
  puzzle = Puzzle(each(160..170), each(Level.all))
  (accepted, rejected) = (puzzle.side(true).size, puzzle.side(false).size)
  var scored = rules.repertoire().filter(rule => rule != puzzle.rule).map(rule => {
    counts = flaws(rule, puzzle.examples)
    (rule, 100 * counts[0] / accepted + 100 * counts[1] / rejected + 10 * counts[2])
  })

  for at, length in [1, 1, 2, 2, 3] {
    guess = puzzle.wrong_guesses[at].rule
    rivals = scored.filter(entry => entry.0.conditions().size == length)
    expect rivals.min_by(entry => entry.1) is some((best, _)) and best == guess
    scored.retain(entry => entry.0 != guess)
  }
}
