import ./gems
import ./puzzles { Level, Puzzle }

// These are sorted by "round and large".
const shown = [
  Example { gem: gems.Gem(:round, :large, :star, 0), is_accepted: true },
  Example { gem: gems.Gem(:round, :large, :smooth, 2), is_accepted: true },
  Example { gem: gems.Gem(:round, :small, :star, 0), is_accepted: false },
  Example { gem: gems.Gem(:square, :large, :smooth, 2), is_accepted: false },
]

test "each half of the rule is a likely guess, and is refuted by the gem that lacks the other half" {
  found = likeliest(rules.repertoire(), shown)
  expect found[0] == WrongGuess { rule: :just(:round), counterexample: shown[2], misses: 1 }
  expect found[1] == WrongGuess { rule: :just(:large), counterexample: shown[3], misses: 1 }
  expect found.map(guess => guess.rule.conditions().size) == [1, 1, 2, 2, 3]
}

test "a plain guess beats an odd one, and a close one beats a poor one" {
  found = likeliest([:just(:round_or_triangle), :just(:small), :just(:round)], shown)
  expect found.map(guess => guess.rule) == [:just(:round), :just(:round_or_triangle)]
}

test "a rule that fits isn't called wrong" {
  expect likeliest([:both(:round, :large)], shown).is_empty()
  expect likeliest(rules.repertoire(), []).is_empty()
}

test "a guess that explains no accepted gem comes last, even if it misses fewer examples" {
  lopsided = [
    Example { gem: gems.Gem(:round, :large, :star, 0), is_accepted: true },
    Example { gem: gems.Gem(:round, :small, :star, 0), is_accepted: false },
    Example { gem: gems.Gem(:round, :small, :step, 0), is_accepted: false },
    Example { gem: gems.Gem(:square, :large, :star, 0), is_accepted: false },
  ]
  found = likeliest([:just(:triangle), :just(:round)], lopsided)
  expect found.map(guess => (guess.rule, guess.misses))
    == [(:just(:round), 2), (:just(:triangle), 1)]
}

data Flaws { accepted_missed: Int, rejected_missed: Int, oddness: Int }

fn Flaws.new(rule: Rule, examples: [Example]) -> Flaws {
  Flaws {
    accepted_missed: examples.count(each => each.is_accepted and not rule.accepts(each.gem)),
    rejected_missed: examples.count(each => not each.is_accepted and rule.accepts(each.gem)),
    oddness: rule.oddness(),
  }
}

test "puzzle 165 passes over a guess that fits more examples, but few accepted ones" {
  puzzle = Puzzle(165, :medium)
  expect (puzzle.side(true).size, puzzle.side(false).size) == (5, 10)
  expect Flaws(:just(:not_star), puzzle.examples)
    == Flaws { accepted_missed: 0, rejected_missed: 6, oddness: 1 }
  expect Flaws(:just(:step), puzzle.examples)
    == Flaws { accepted_missed: 4, rejected_missed: 0, oddness: 0 }
  expect puzzle.wrong_guesses[..2].map(guess => guess.rule)
    == [:just(:two_flecks), :just(:not_star)]
}

test "the guesses are those with the fewest points, as README.md counts them" {
  numbers = [0, 1, 2, 160, 161, 162, 163, 164, 165, 166, 167, 168, 169]
  puzzle = Puzzle(each(numbers), each(Level.all))
  (accepted, rejected) = (puzzle.side(true).size, puzzle.side(false).size)
  var scored = rules.repertoire().filter(rule => rule != puzzle.rule).map(rule => {
    Flaws { accepted_missed, rejected_missed, oddness } = Flaws(rule, puzzle.examples)
    (rule, 100 * accepted_missed / accepted + 100 * rejected_missed / rejected + 10 * oddness)
  })

  for at, length in [1, 1, 2, 2, 3] {
    guess = puzzle.wrong_guesses[at].rule
    rivals = scored.filter(entry => entry.0.conditions().size == length)
    expect rivals.min_by(entry => entry.1) is some((best, _)) and best == guess
    scored.retain(entry => entry.0 != guess)
  }
}
