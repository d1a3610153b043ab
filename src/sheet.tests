test "the sheet shows the guide, the examples and the test gems, but not the rule" {
  puzzle = Puzzle(each(0..5), each(puzzles.Level.all))
  page = svg(puzzle)
  expect page.count("class='gem'") == 13 + puzzle.examples.size + 5
  for example in puzzle.examples { expect page.count(">{puzzle.label(example.gem)}<") == 1 }
  for condition in puzzle.rule.conditions() { expect not page.contains(condition.wording) }
}
