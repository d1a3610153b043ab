fn expect_good(puzzle: Puzzle) {
  expect puzzle.rule.conditions().size == puzzle.level.feature_count
  expect puzzle.side(true).size >= 5 and puzzle.side(false).size >= 5
  expect puzzle.tests.count(gem => puzzle.rule.accepts(gem)) is 2..=3
  expect Set.of(puzzle.examples.map(example => puzzle.label(example.gem))).size
    == puzzle.examples.size
  for feature in gems.Feature.all {
    shown = Set.of(puzzle.examples.map(example => example.gem.value(feature)))
    expect gems.all_gems().all(gem => shown.has(gem.value(feature)))
  }

  expect puzzle.wrong_guesses.map(guess => guess.rule.conditions().size) == [1, 1, 2, 2, 3]
  expect Set.of(puzzle.wrong_guesses.map(guess => guess.rule)).size == 5
  for guess in puzzle.wrong_guesses {
    expect puzzle.tests.any(gem => guess.rule.accepts(gem) != puzzle.rule.accepts(gem))
  }
}

test "any number makes a good puzzle" (number: Number, level: Level) {
  set_time_limit(120s)
  expect_good(Puzzle(number, level))
}

test "a number always makes the same puzzle, and the next makes another" {
  level = each(Level.all)
  expect Puzzle(7, level) == Puzzle(7, level)
  expect Puzzle(7, level).examples != Puzzle(8, level).examples
}

test "most attempts succeed, so the search soon ends" {
  set_time_limit(120s)
  level = each(Level.all)
  var rng = random.new(1)
  tried = rng.sample(hidden_rules(level), 100)
  made = tried.filter_map(rule => attempt(1, level, rule, edit rng))
  expect made.size * 4 >= tried.size * 3
  for puzzle in made { expect_good(puzzle) }
}

test "a rule that large gems alone can pin down has a small example too" {
  expect_good(Puzzle(5, :hard))
}

test "a plain rule can be hidden, but not an odd or a lopsided one" {
  expect hidden_rules(:easy).has(:just(:many_flecks))
  expect not hidden_rules(:easy).has(:just(:extreme_flecks))
  expect not hidden_rules(:medium).has(:both(:large, :odd_flecks))

  // The smaller side has 12 gems for the first of these, and 8 for the others.
  expect hidden_rules(:medium).has(:both(:round, :large))
  expect not hidden_rules(:medium).has(:both(:round, :star))
  expect not hidden_rules(:medium).has(:either(:not_round, :faceted))

  // At least one of three conditions is of the plainest kind.
  expect hidden_rules(:hard).has(:all_three(:not_round, :faceted, :many_flecks))
  expect not hidden_rules(:hard).has(:all_three(:not_round, :not_star, :many_flecks))
}

test "the order of the gems gives nothing away" {
  set_time_limit(120s)
  made = List.filled_by(300, number => Puzzle(number, Level.all[number % 3]))

  // There are 20 ways to accept two or three of five gems, so each should come up about 15 times.
  var answer_counts = Map<List<Bool>, Int>()
  for puzzle in made {
    answer_counts.increment(puzzle.tests.map(gem => puzzle.rule.accepts(gem)))
  }

  expect answer_counts.size == 20
  for _, count in answer_counts { expect count is 5..=30 }

  // In the order that the examples are picked, A1 and R1 would always be a pair.
  led_by_pair =
    made.count(puzzle => puzzle.side(true)[0].only_difference(puzzle.side(false)[0]) is not none)
  expect led_by_pair <= made.size / 3
}

test "added gems take the next labels in their trays, and the name counts them" {
  var puzzle = Puzzle(7, :medium)
  expect puzzle.name() == "Puzzle 7, medium"
  for at, (gem, label) in [
    (Gem(:square, :small, :step, 1), "A9"),
    (Gem(:triangle, :large, :star, 0), "R6"),
    (Gem(:round, :large, :step, 2), "A10"),
  ] {
    puzzle.add(gem)
    expect puzzle.label(gem) == label and puzzle.name() == "Puzzle 7, medium +{at + 1}"
  }
}

test "just the gems that aren't on the sheet can be added, and they leave the rest as it was" {
  before = Puzzle(7, each(Level.all))
  for gem in gems.all_gems() {
    var puzzle = copy before
    if before.tests.has(gem) or before.examples.any(example => example.gem == gem) {
      expect puzzle.add(gem) fails Refusal { .. }
      expect puzzle == before
      continue
    }

    puzzle.add(gem)
    expect_good(puzzle)
    side = before.rule.accepts(gem)
    expect puzzle.side(side) == before.side(side) + [gem]
    expect puzzle.side(not side) == before.side(not side)
    expect puzzle.rule == before.rule and puzzle.tests == before.tests
    for at, guess in before.wrong_guesses {
      misses = puzzle.examples.count(example => example.refutes(guess.rule))
      expect puzzle.wrong_guesses[at] == WrongGuess { ..guess, misses }
    }
  }
}
