// Picks the new gems that pupils are asked to sort.
import random { Rng }
import ./evidence { Example }
import ./gems { Feature, Gem }
import ./rules { Rule }

pub spec fn are_five_new_gems(tests: [Gem], examples: [Example]) -> Bool {
  tests.size == 5 and are_new(tests, examples)
}

spec fn are_new(tests: [Gem], examples: [Example]) -> Bool {
  every gem in tests {
    tests.count(other => other == gem) == 1 and every example in examples { example.gem != gem }
  }
}

// Ticking the same box five times never earns more than three marks.
pub spec fn are_balanced(tests: [Gem], rule: Rule) -> Bool {
  2 <= tests.count(gem => rule.accepts(gem)) <= 3
}

pub spec fn is_caught(guess: Rule, tests: [Gem], rule: Rule) -> Bool {
  any gem in tests { guess.accepts(gem) != rule.accepts(gem) }
}

// Returns none if the examples have used up a side, or if the gems that were picked would give full
// marks to one of the wrong guesses.
pub fn choose_tests(rule: Rule, examples: [Example], wrong: [Rule], edit rng: Rng) -> List<Gem>? {
  claim if result is some(chosen) { are_five_new_gems(chosen, examples) }
  claim if result is some(chosen) { are_balanced(chosen, rule) }
  claim if result is some(chosen) {
    every guess in wrong { is_caught(guess, chosen, rule) }
  }

  var candidates = gems.all_gems()
  rng.shuffle(edit candidates)

  // The order and the fifth answer are random, so that neither gives anything away.
  var answers: List<Bool> = [true, true, false, false, rng.below(2) == 0]
  rng.shuffle(edit answers)

  var tests = List<Gem>(), uncaught = copy wrong
  for at, answer in answers {
    invariant tests.size == at and are_new(tests, examples)
    invariant tests.count(gem => rule.accepts(gem)) == answers[..at].count_of(true)
    invariant every guess in wrong { uncaught.has(guess) or is_caught(guess, tests, rule) }

    unused = candidates.filter(gem => {
      rule.accepts(gem) == answer
        and not tests.has(gem)
        and examples.all(example => example.gem != gem)
    })

    best = try unused.max_by(gem => {
      (uncaught.count(guess => guess.accepts(gem) != answer), -likeness(gem, tests))
    })

    uncaught.retain(guess => guess.accepts(best) == answer)
    tests.push(best)
  }

  if uncaught.is_empty() { tests } else { none }
}

fn likeness(gem: Gem, others: [Gem]) -> Int {
  others.sum(other => Feature.all.count(feature => gem.value(feature) == other.value(feature)))
}
