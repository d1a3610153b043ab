// Sorting rules, and the repertoire of all that the program knows.
import ./conditions { Condition }
import ./gems { Gem }

pub type Rule =
  | just(Condition)
  | both(Condition, Condition)
  | either(Condition, Condition)
  | all_three(Condition, Condition, Condition)
  | any_of_three(Condition, Condition, Condition)
  | and_either(Condition, Condition, Condition)
  | or_both(Condition, Condition, Condition)

pub fn Rule.accepts(self, gem: Gem) -> Bool {
  match self {
    :just(a) => a.holds(gem)
    :both(a, b) => a.holds(gem) and b.holds(gem)
    :either(a, b) => a.holds(gem) or b.holds(gem)
    :all_three(a, b, c) => a.holds(gem) and b.holds(gem) and c.holds(gem)
    :any_of_three(a, b, c) => a.holds(gem) or b.holds(gem) or c.holds(gem)
    :and_either(a, b, c) => a.holds(gem) and (b.holds(gem) or c.holds(gem))
    :or_both(a, b, c) => a.holds(gem) or (b.holds(gem) and c.holds(gem))
  }
}

pub fn Rule.conditions(self) -> List<Condition> {
  match self {
    :just(a) => [a]
    :both(a, b) | :either(a, b) => [a, b]
    :all_three(a, b, c) | :any_of_three(a, b, c) => [a, b, c]
    :and_either(a, b, c) | :or_both(a, b, c) => [a, b, c]
  }
}

pub fn Rule.oddness(self) -> Int { @conditions().sum(condition => condition.oddness) }

// Completes the sentence "A gem is accepted if …".
pub fn Rule.wording(self) -> Text {
  clauses = @conditions().map(condition => "it {condition.wording}")
  match self {
    :just(_) | :both(_, _) | :all_three(_, _, _) => clauses.join(" and ")
    :either(_, _) | :any_of_three(_, _, _) => clauses.join(" or ")
    :and_either(_, _, _) => "{clauses[0]} and ({clauses[1]} or {clauses[2]})"
    :or_both(_, _, _) => "{clauses[0]} or ({clauses[1]} and {clauses[2]})"
  }
}

// Lists every rule that mentions no feature twice. Conditions that could swap places come in the
// order of their features, so that no two rules in the list mean the same.
pub fn repertoire() -> List<Rule> {
  claim every rule: Rule { result.has(rule) == is_in_order(rule) }

  var rules = List<Rule>()
  for i, a in Condition.all {
    invariant every rule in rules { is_in_order(rule) }
    invariant every rule: Rule {
      if is_in_order(rule) and Condition.all[..i].has(by_feature(rule).0) { rules.has(rule) }
    }

    rules.push(:just(a))
    spec before_pairs = rules
    seconds = on_later_features(a)
    for j, b in seconds {
      invariant every rule in rules { is_in_order(rule) }
      invariant every rule in before_pairs { rules.has(rule) }
      invariant every rule: Rule {
        if is_in_order(rule)
            and by_feature(rule) is (first, some(second), _)
            and first == a
            and seconds[..j].has(second) {
          rules.has(rule)
        }
      }

      rules.extend([:both(a, b), :either(a, b)])
      spec before_triples = rules
      thirds = on_later_features(b)
      for k, c in thirds {
        invariant every rule in rules { is_in_order(rule) }
        invariant every rule in before_triples { rules.has(rule) }
        invariant every rule: Rule {
          if is_in_order(rule)
              and by_feature(rule) is (first, some(second), some(third))
              and first == a
              and second == b
              and thirds[..k].has(third) {
            rules.has(rule)
          }
        }

        rules.extend([:all_three(a, b, c), :any_of_three(a, b, c)])
        rules.extend([:and_either(a, b, c), :and_either(b, a, c), :and_either(c, a, b)])
        rules.extend([:or_both(a, b, c), :or_both(b, a, c), :or_both(c, a, b)])
      }
    }
  }

  rules
}

fn on_later_features(earlier: Condition) -> List<Condition> {
  claim every condition: Condition { result.has(condition) == precedes(earlier, condition) }

  Condition.all.filter(condition => Int(condition.feature) > Int(earlier.feature))
}

spec fn precedes(a: Condition, b: Condition) -> Bool { Int(a.feature) < Int(b.feature) }

// Whether a rule is written as the repertoire would write it.
pub spec fn is_in_order(rule: Rule) -> Bool {
  match rule {
    :just(_) => true
    :both(a, b) | :either(a, b) => precedes(a, b)
    :all_three(a, b, c) | :any_of_three(a, b, c) => precedes(a, b) and precedes(b, c)
    :and_either(a, b, c) | :or_both(a, b, c) =>
      precedes(b, c) and a.feature != b.feature and a.feature != c.feature
  }
}

// The conditions of a rule that's in order, as the loops in `repertoire` meet them.
spec fn by_feature(rule: Rule) -> (Condition, Condition?, Condition?) {
  match rule {
    :just(a) => (a, none, none)
    :both(a, b) | :either(a, b) => (a, b, none)
    :all_three(a, b, c)
      | :any_of_three(a, b, c)
      | :and_either(a, b, c)
      | :or_both(a, b, c) => if precedes(a, b) {
        (a, b, c)
      } else if precedes(a, c) {
        (b, a, c)
      } else {
        (b, c, a)
      }
  }
}

// The rules that a pupil may think of, with their conditions in any order.
pub spec fn mentions_no_feature_twice(rule: Rule) -> Bool {
  match rule {
    :just(_) => true
    :both(a, b) | :either(a, b) => a.feature != b.feature
    :all_three(a, b, c) | :any_of_three(a, b, c) | :and_either(a, b, c) | :or_both(a, b, c) =>
      a.feature != b.feature and b.feature != c.feature and a.feature != c.feature
  }
}

// Its claims show that the repertoire is complete: it has each of those rules, or one that means
// the same.
pub spec fn put_in_order(rule: Rule) -> Rule {
  claim if mentions_no_feature_twice(rule) { is_in_order(result) }
  claim every gem: Gem { result.accepts(gem) == rule.accepts(gem) }

  match rule {
    :just(_) => rule
    :both(a, b) => :both(earlier_of(a, b), later_of(a, b))
    :either(a, b) => :either(earlier_of(a, b), later_of(a, b))
    :and_either(a, b, c) => :and_either(a, earlier_of(b, c), later_of(b, c))
    :or_both(a, b, c) => :or_both(a, earlier_of(b, c), later_of(b, c))
    :all_three(a, b, c) | :any_of_three(a, b, c) => {
      (low, high) = (earlier_of(a, b), later_of(a, b))
      (x, y, z) = if precedes(c, low) {
        (c, low, high)
      } else {
        (low, earlier_of(high, c), later_of(high, c))
      }

      if rule is :all_three(_, _, _) { :all_three(x, y, z) } else { :any_of_three(x, y, z) }
    }
  }
}

spec fn earlier_of(a: Condition, b: Condition) -> Condition {
  if precedes(a, b) { a } else { b }
}

spec fn later_of(a: Condition, b: Condition) -> Condition {
  if precedes(a, b) { b } else { a }
}
