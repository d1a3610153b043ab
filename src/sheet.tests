import ./rules

test "the sheet shows the guide, the examples and the test gems, but not the rule" {
  puzzle = Puzzle(each(0..5), each(puzzles.Level.all))
  page = svg(puzzle)
  expect page.count("class='gem'") == 13 + puzzle.examples.size + 5
  for example in puzzle.examples { expect page.count(">{puzzle.label(example.gem)}<") == 1 }
  for condition in puzzle.rule.conditions() { expect not page.contains(condition.wording) }
}

test "the sheet rules out a belief that uses a feature twice, since the examples may not" {
  puzzle = Puzzle(9, :easy)
  belief: rules.Rule = :or_both(:triangle, :square, :one_fleck)
  expect not puzzle.examples.any(example => example.refutes(belief))
  expect belief.accepts(puzzle.tests[3]) != puzzle.rule.accepts(puzzle.tests[3])
  expect svg(puzzle).contains("Each part is about a different feature")
}

test "the sheet says that a gem may meet both parts of an “or”, since the examples may not" {
  puzzle = Puzzle(3, :medium)
  expect puzzle.rule == :either(:faceted, :many_flecks)
  meets_both: rules.Rule = :both(:faceted, :many_flecks)
  expect not puzzle.examples.any(example => meets_both.accepts(example.gem))
  expect meets_both.accepts(puzzle.tests[4])
  expect svg(puzzle).contains("“Or” includes “both”")
}

// Puzzle 12, hard, hides a rule that needs brackets. But a pupil may guess such a rule on any
// sheet, and asking on just some would be a clue.
test "every sheet asks for brackets" (number: puzzles.Number, level: puzzles.Level) {
  set_time_limit(120s)
  request = "If you use both “and” and “or”, put brackets around the two parts that go together."
  for puzzle in [Puzzle(12, :hard), Puzzle(number, level)] {
    expect svg(puzzle).count(request) == 1
  }
}
