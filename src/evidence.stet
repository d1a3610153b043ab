// Picks the sorted gems that a pupil is shown.
import random { Rng }
import ./gems { Feature, Gem }
import ./rules { Rule }

pub data Example { gem: Gem, is_accepted: Bool }

// Two gems on opposite sides that differ in just one feature, and so show that it matters.
pub data Pair { accepted: Gem, rejected: Gem, feature: Feature }

// A gem that completes a pair is preferred, unless another knocks out this many times more rivals.
const pair_weight = 3

// Two gems on a side can be enough for logic, but they're too few for a pupil to see a pattern.
const min_examples_per_side = 5

pub fn Example.refutes(self, rule: Rule) -> Bool { rule.accepts(@gem) != @is_accepted }

pub spec fn fits(rule: Rule, examples: [Example]) -> Bool {
  every example in examples { rule.accepts(example.gem) == example.is_accepted }
}

pub spec fn has_no_repeat(examples: [Example]) -> Bool { examples.all_distinct(example => example) }

pub spec fn shows_values_of(examples: [Example], gem: Gem) -> Bool {
  examples.any(example => example.gem.outline == gem.outline)
    and examples.any(example => example.gem.size == gem.size)
    and examples.any(example => example.gem.facets == gem.facets)
    and examples.any(example => example.gem.flecks == gem.flecks)
}

pub spec fn has_pair(examples: [Example], feature: Feature) -> Bool {
  any a in examples {
    any b in examples {
      a.is_accepted and not b.is_accepted and a.gem.only_difference(b.gem) == feature
    }
  }
}

// A side has five examples, unless the rule puts fewer gems than that on it.
pub spec fn is_side_filled(examples: [Example], rule: Rule, side: Bool) -> Bool {
  examples.count(example => example.is_accepted == side)
    >= min(5, gems.all_gems().count(gem => rule.accepts(gem) == side))
}

pub fn choose_examples(rule: Rule, repertoire: [Rule], edit rng: Rng) -> List<Example> {
  claim fits(rule, result)
  claim every rival in repertoire {
    if fits(rival, result) { rival == rule }
  }

  claim has_no_repeat(result)
  claim every gem: Gem { shows_values_of(result, gem) }
  claim every condition in rule.conditions() { has_pair(result, condition.feature) }
  claim is_side_filled(result, rule, true) and is_side_filled(result, rule, false)

  // The shuffle breaks ties.
  var candidates = gems.all_gems().map(gem => example_of(rule, gem))
  rng.shuffle(edit candidates)

  var examples = opening_gems(rule, candidates).map(gem => example_of(rule, gem))
  var rivals = repertoire.filter(
    rival => rival != rule and not examples.any(example => example.refutes(rival))
  )
  while not rivals.is_empty() {
    invariant every rival in repertoire {
      if fits(rival, examples) { rival == rule or rivals.has(rival) }
    }

    invariant every rival in rivals { fits(rival, examples) }
    invariant every condition in rule.conditions() { has_pair(examples, condition.feature) }

    example = example_of(rule, most_telling(candidates, examples, rivals))
    rivals.retain(rival => not example.refutes(rival))
    examples.push(example)
  }

  round_out(edit examples, candidates)

  // No gem would fill a gap now.
  prove every gem: Gem { not example_of(rule, gem).fills_gap(examples) }
  proof no_gap_means_every_value(examples, rule)  // So none has a value that isn't shown.

  // And a side that still has fewer than five examples is showing all of its gems.
  prove every side: Bool { is_side_filled(examples, rule, side) } by {
    no_gap_means_filled(examples, rule, side)
  }

  examples
}

proof fn no_gap_means_every_value(examples: [Example], rule: Rule) {
  require examples.size <= 1 << 48
  require every gem: Gem { not example_of(rule, gem).fills_gap(examples) }
  claim every gem: Gem { shows_values_of(examples, gem) }
}

proof fn no_gap_means_filled(examples: [Example], rule: Rule, side: Bool) {
  require examples.size <= 1 << 48
  require every gem: Gem { not example_of(rule, gem).fills_gap(examples) }
  claim is_side_filled(examples, rule, side)

  shown = examples.filter(example => example.is_accepted == side).map(example => example.gem)
  available = gems.all_gems().filter(gem => rule.accepts(gem) == side)
  if shown.size < 5 {
    prove every gem in available { shown.has(gem) } by { prove examples.has(example_of(rule, gem)) }
    pigeonhole(available, gem => gem, shown)
  }
}

pub fn pairs(examples: [Example]) -> List<Pair> {
  claim every pair in result {
    examples.has(Example { gem: pair.accepted, is_accepted: true })
      and examples.has(Example { gem: pair.rejected, is_accepted: false })
      and pair.accepted.only_difference(pair.rejected) == pair.feature
  }

  claim every feature: Feature {
    if has_pair(examples, feature) { result.any(pair => pair.feature == feature) }
  }

  examples.filter(example => example.is_accepted).flat_map(accepted => {
    examples.filter_map(rejected => {
      Pair {
        accepted: accepted.gem,
        rejected: rejected.gem,
        feature: try accepted.contrast(rejected),
      }
    })
  })
}

// If two examples make a pair, returns the feature in which they differ.
pub fn Example.contrast(self, other: Example) -> Feature? {
  if @is_accepted == other.is_accepted { none } else { @gem.only_difference(other.gem) }
}

fn example_of(rule: Rule, gem: Gem) -> Example { Example { gem, is_accepted: rule.accepts(gem) } }

// Returns the gems of one pair for each feature that the rule uses. Pairs may share a gem.
fn opening_gems(rule: Rule, candidates: [Example]) -> List<Gem> {
  proved require fits(rule, candidates)
  claim result.all_distinct(gem => gem)
  claim every condition in rule.conditions() { has_gems_of_pair(result, rule, condition.feature) }

  all_pairs = pairs(candidates)
  var opening = List<Gem>()
  for at, condition in rule.conditions() {
    invariant every done in rule.conditions()[..at] {
      has_gems_of_pair(opening, rule, done.feature)
    }

    pair = all_pairs.first_where(each => each.feature == condition.feature)
      else panic("every condition of a rule in the repertoire decides some gem")
    opening.push_unique(pair.accepted)
    opening.push_unique(pair.rejected)
  }

  opening
}

spec fn has_gems_of_pair(chosen: [Gem], rule: Rule, feature: Feature) -> Bool {
  any a in chosen {
    any b in chosen {
      rule.accepts(a) and not rule.accepts(b) and a.only_difference(b) == feature
    }
  }
}

fn most_telling(candidates: [Example], shown: [Example], rivals: [Rule]) -> Gem {
  claim any best in candidates {
    best.gem == result and any rival in rivals { best.refutes(rival) }
  }

  best = candidates.max_by(candidate => {
    weight = if candidate.completes_pair(shown) { pair_weight } else { 1 }
    weight * rivals.count(rival => candidate.refutes(rival))
  }) else panic("every gem is a candidate")

  if not rivals.any(rival => best.refutes(rival)) {
    panic("two rules in the repertoire mean the same")
  }

  best.gem
}

// Adds what logic doesn't need but pupils do. A three-feature rule can be pinned down by large gems
// alone, say, and it would feel unfair to then be tested on a small one.
fn round_out(edit examples: List<Example>, candidates: [Example]) {
  claim every example in old examples { examples.has(example) }
  claim every example in examples { (old examples).has(example) or candidates.has(example) }
  claim every candidate in candidates { not candidate.fills_gap(examples) }
  claim if has_no_repeat(old examples) { has_no_repeat(examples) }

  loop {
    wanted = candidates.filter(candidate => candidate.fills_gap(examples))
    next = wanted.max_by(candidate => candidate.completes_pair(examples)) else return
    if not next.completes_pair(examples)
        and candidates.first_where(candidate => next.contrast(candidate) is not none)
          is some(partner) {
      examples.push(partner)
    }

    examples.push(next)
  }
}

fn Example.fills_gap(self, shown: [Example]) -> Bool {
  on_its_side = shown.count(example => example.is_accepted == @is_accepted)
  has_new_value = Feature.all.any(feature => {
    shown.all(example => example.gem.value(feature) != @gem.value(feature))
  })

  has_new_value or (on_its_side < min_examples_per_side and not shown.has(self))
}

fn Example.completes_pair(self, shown: [Example]) -> Bool {
  shown.any(example => @contrast(example) is not none)
}
