// Sorting rules, and the repertoire of all that the program knows.
import ./conditions { Condition }
import ./gems { Gem }

pub type Rule =
  | just(Condition)
  | both(Condition, Condition)
  | either(Condition, Condition)
  | all_three(Condition, Condition, Condition)
  | any_of_three(Condition, Condition, Condition)
  | and_either(Condition, Condition, Condition)
  | or_both(Condition, Condition, Condition)

pub fn Rule.accepts(self, gem: Gem) -> Bool {
  match self {
    :just(a) => a.holds(gem)
    :both(a, b) => a.holds(gem) and b.holds(gem)
    :either(a, b) => a.holds(gem) or b.holds(gem)
    :all_three(a, b, c) => a.holds(gem) and b.holds(gem) and c.holds(gem)
    :any_of_three(a, b, c) => a.holds(gem) or b.holds(gem) or c.holds(gem)
    :and_either(a, b, c) => a.holds(gem) and (b.holds(gem) or c.holds(gem))
    :or_both(a, b, c) => a.holds(gem) or (b.holds(gem) and c.holds(gem))
  }
}

pub fn Rule.conditions(self) -> List<Condition> {
  match self {
    :just(a) => [a]
    :both(a, b) | :either(a, b) => [a, b]
    :all_three(a, b, c) | :any_of_three(a, b, c) => [a, b, c]
    :and_either(a, b, c) | :or_both(a, b, c) => [a, b, c]
  }
}

pub fn Rule.oddness(self) -> Int { @conditions().sum(condition => condition.oddness) }

// Completes the sentence "A gem is accepted if …".
pub fn Rule.wording(self) -> Text {
  clauses = @conditions().map(condition => "it {condition.wording}")
  match self {
    :just(_) | :both(_, _) | :all_three(_, _, _) => clauses.join(" and ")
    :either(_, _) | :any_of_three(_, _, _) => clauses.join(" or ")
    :and_either(_, _, _) => "{clauses[0]} and ({clauses[1]} or {clauses[2]})"
    :or_both(_, _, _) => "{clauses[0]} or ({clauses[1]} and {clauses[2]})"
  }
}

// Lists every rule that mentions no feature twice. Conditions that could swap places come in the
// order of their features, so that no two rules in the list mean the same.
pub fn repertoire() -> List<Rule> {
  var rules = List<Rule>()
  for a in Condition.all {
    rules.push(:just(a))
    for b in on_later_features(a) {
      rules.extend([:both(a, b), :either(a, b)])
      for c in on_later_features(b) {
        rules.extend([:all_three(a, b, c), :any_of_three(a, b, c)])
        rules.extend([:and_either(a, b, c), :and_either(b, a, c), :and_either(c, a, b)])
        rules.extend([:or_both(a, b, c), :or_both(b, a, c), :or_both(c, a, b)])
      }
    }
  }

  rules
}

fn on_later_features(earlier: Condition) -> List<Condition> {
  Condition.all.filter(condition => Int(condition.feature) > Int(earlier.feature))
}
