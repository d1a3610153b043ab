// Finds the wrong rules that pupils are likeliest to settle on, and an example that refutes each.
import ./conditions { Condition }
import ./evidence { Example }
import ./rules { Rule }

pub data WrongGuess { rule: Rule, counterexample: Example, misses: Size }

// How many guesses to keep with one, two and three features. In a single ranking, long rules would
// crowd out the short ones that pupils try first, since they can bend to fit more examples.
const quotas = [(1, 2), (2, 2), (3, 1)]

pub spec fn is_refuted(guess: WrongGuess, examples: [Example]) -> Bool {
  examples.has(guess.counterexample)
    and guess.rule.accepts(guess.counterexample.gem) != guess.counterexample.is_accepted
    and guess.misses
      == examples.count(example => guess.rule.accepts(example.gem) != example.is_accepted)
}

pub spec fn wrong_rule_count(repertoire: [Rule], examples: [Example], feature_count: Int) -> Int {
  repertoire.count(
    rule => rule.conditions().size == feature_count and not evidence.fits(rule, examples)
  )
}

pub fn likeliest(repertoire: [Rule], examples: [Example]) -> List<WrongGuess> {
  claim every guess in result { repertoire.has(guess.rule) and is_refuted(guess, examples) }
  claim result.size
    == min(wrong_rule_count(repertoire, examples, 1), 2)
      + min(wrong_rule_count(repertoire, examples, 2), 2)
      + min(wrong_rule_count(repertoire, examples, 3), 1)

  refuted = repertoire.filter_map(rule => refute(rule, examples))
  prove every n in 1..=3 {
    refuted.count(guess => guess.rule.conditions().size == n)
      == wrong_rule_count(repertoire, examples, n)
  }

  ranked = refuted.sorted_by(guess => unlikeliness(guess.rule, examples))
  var chosen = List<WrongGuess>()
  for at, (feature_count, quota) in quotas {
    invariant chosen.size
      == quotas[..at].sum(each => min(wrong_rule_count(repertoire, examples, each.0), each.1))

    chosen.extend(
      ranked.filter(guess => guess.rule.conditions().size == feature_count).first_items(quota)
    )
  }

  chosen
}

// Only one rule fits a puzzle's examples, so there are always enough others to fill the quotas.
pub proof fn enough_rules_are_wrong(hidden: Rule, repertoire: [Rule], examples: [Example]) {
  require every rule: Rule { repertoire.has(rule) == rules.is_in_order(rule) }
  require every rule in repertoire {
    if evidence.fits(rule, examples) { rule == hidden }
  }

  claim wrong_rule_count(repertoire, examples, 1) >= 2
  claim wrong_rule_count(repertoire, examples, 2) >= 2
  claim wrong_rule_count(repertoire, examples, 3) >= 2

  (a, b) = if hidden.conditions()[0].feature is :outline {
    (Condition.small, Condition.large)
  } else {
    (Condition.round, Condition.square)
  }

  two_are_wrong(:just(a), :just(b), 1, repertoire, examples)
  two_are_wrong(:both(a, :star), :both(b, :star), 2, repertoire, examples)
  two_are_wrong(
    :all_three(a, :star, :flecked),
    :all_three(b, :star, :flecked),
    3,
    repertoire,
    examples,
  )
}

proof fn two_are_wrong(
  a: Rule,
  b: Rule,
  feature_count: Int,
  repertoire: [Rule],
  examples: [Example],
) {
  require a != b
  require repertoire.has(a), a.conditions().size == feature_count, not evidence.fits(a, examples)
  require repertoire.has(b), b.conditions().size == feature_count, not evidence.fits(b, examples)
  claim wrong_rule_count(repertoire, examples, feature_count) >= 2
}

pub fn WrongGuess.counting(self, added: Example) -> WrongGuess {
  if added.refutes(@rule) { WrongGuess { ..self, misses: @misses + 1 } } else { self }
}

// Returns none if the rule fits every example.
fn refute(rule: Rule, examples: [Example]) -> WrongGuess? {
  claim (result is none) == evidence.fits(rule, examples)
  claim if result is some(guess) { guess.rule == rule and is_refuted(guess, examples) }

  missed = examples.filter(example => example.refutes(rule))
  WrongGuess { rule, counterexample: try missed.first(), misses: missed.size }
}

// Each side counts equally, whatever its size. Otherwise a rule that rejects nearly everything
// would look close whenever most examples are rejected.
fn unlikeliness(rule: Rule, examples: [Example]) -> Int {
  percent_missed(rule, examples, true) + percent_missed(rule, examples, false) + 10 * rule.oddness()
}

fn percent_missed(rule: Rule, examples: [Example], is_accepted: Bool) -> Int {
  side = examples.filter(example => example.is_accepted == is_accepted)
  if side.is_empty() {
    0
  } else {
    100 * side.count(example => example.refutes(rule)) / side.size
  }
}
