// Finds the wrong rules that pupils are likeliest to settle on, and an example that refutes each.
import ./evidence { Example }
import ./rules { Rule }

pub data WrongGuess { rule: Rule, counterexample: Example, misses: Size }

// How many guesses to keep with one, two and three features. In a single ranking, long rules would
// crowd out the short ones that pupils try first, since they can bend to fit more examples.
const quotas = [(1, 2), (2, 2), (3, 1)]

pub spec fn is_refuted(guess: WrongGuess, examples: [Example]) -> Bool {
  examples.has(guess.counterexample)
    and guess.rule.accepts(guess.counterexample.gem) != guess.counterexample.is_accepted
}

pub fn likeliest(repertoire: [Rule], examples: [Example]) -> List<WrongGuess> {
  claim every guess in result { is_refuted(guess, examples) }

  ranked = repertoire
    .filter_map(rule => refute(rule, examples))
    .sorted_by(guess => unlikeliness(guess.rule, examples))
  var chosen = List<WrongGuess>()
  for (feature_count, quota) in quotas {
    chosen.extend(
      ranked.filter(guess => guess.rule.conditions().size == feature_count).first_items(quota)
    )
  }

  chosen
}

// Returns none if the rule fits every example.
fn refute(rule: Rule, examples: [Example]) -> WrongGuess? {
  claim if result is some(guess) { is_refuted(guess, examples) }

  missed = examples.filter(example => example.refutes(rule))
  WrongGuess { rule, counterexample: try missed.first(), misses: missed.size }
}

// Each side counts equally, whatever its size. Otherwise a rule that rejects nearly everything
// would look close whenever most examples are rejected.
fn unlikeliness(rule: Rule, examples: [Example]) -> Int {
  percent_missed(rule, examples, true) + percent_missed(rule, examples, false) + 10 * rule.oddness()
}

fn percent_missed(rule: Rule, examples: [Example], is_accepted: Bool) -> Int {
  side = examples.filter(example => example.is_accepted == is_accepted)
  if side.is_empty() {
    0
  } else {
    100 * side.count(example => example.refutes(rule)) / side.size
  }
}
