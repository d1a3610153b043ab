import ./conditions
import ./formulas
import ./rules

test "the sheet shows the guide, the examples and the test gems, but not the rule" {
  puzzle = Puzzle(each(0..5), each(puzzles.Level.all))
  page = svg(puzzle)
  expect page.count("class='gem'") == 13 + puzzle.examples.size + 5
  for example in puzzle.examples { expect page.count(">{puzzle.label(example.gem)}<") == 1 }
  for condition in puzzle.rule.conditions() { expect not page.contains(condition.wording) }
}

test "the sheet rules out a belief that uses a feature twice, since the examples may not" {
  puzzle = Puzzle(9, :easy)
  belief: rules.Rule = :or_both(:triangle, :square, :one_fleck)
  expect not puzzle.examples.any(example => example.refutes(belief))
  expect belief.accepts(puzzle.tests[3]) != puzzle.rule.accepts(puzzle.tests[3])
  expect svg(puzzle).contains("Each part is about a different feature")
}

test "the sheet says that a gem may meet both parts of an “or”, since the examples may not" {
  puzzle = Puzzle(3, :medium)
  expect puzzle.rule == :either(:faceted, :many_flecks)
  meets_both: rules.Rule = :both(:faceted, :many_flecks)
  expect not puzzle.examples.any(example => meets_both.accepts(example.gem))
  expect meets_both.accepts(puzzle.tests[4])
  expect svg(puzzle).contains("“Or” includes “both”")
}

const bracket_request =
  "If you use both “and” and “or”, put brackets around the two parts that go together."

test "the sheet asks for brackets, since a rule may have two readings without them" {
  expect formulas.parse("2 flecks and large or not step") fails formulas.Mistyped { .. }
  expect svg(Puzzle(12, :hard)).contains(bracket_request)
}

// A pupil may guess a mixed rule on any sheet, and asking on just some would be a clue.
test "every sheet asks for brackets" (number: puzzles.Number, level: puzzles.Level) {
  set_time_limit(120s)
  expect svg(Puzzle(number, level)).count(bracket_request) == 1
}

test "a rule that's bracketed as the sheet asks can be marked" (parts: [conditions.Condition; 3]) {
  if Set.of(parts.map(part => part.feature)).size < 3 { return }
  (a, b, c) = ("it {parts[0].wording}", "it {parts[1].wording}", "it {parts[2].wording}")
  for (inner, outer, rule) in [
    ("or", "and", rules.Rule.and_either(parts[0], parts[1], parts[2])),
    ("and", "or", rules.Rule.or_both(parts[0], parts[1], parts[2])),
  ] {
    for written in ["{a} {outer} ({b} {inner} {c})", "({b} {inner} {c}) {outer} {a}"] {
      formula = formulas.parse(written)
      expect gems.all_gems().all(gem => formula.accepts(gem) == rule.accepts(gem))
    }
  }
}
