test "lines break between words" {
  expect wrap("it is “round” or a triangle", 13) == ["it is “round”", "or a triangle"]
  expect wrap("", 13).is_empty()
}

test "the longest guess fits in its box" {
  for rule in rules.repertoire() {
    expect wrap("“Accepted if {rule.wording()}.”", guess_line_length).size <= 2
  }
}

test "the key names pairs for just the rule's features, and refutes each guess" {
  puzzle = Puzzle(each(0..5), each(puzzles.Level.all))
  for feature in Feature.all {
    is_used = puzzle.rule.conditions().any(condition => condition.feature == feature)
    expect (describe_pairs(puzzle, feature) is not none) == is_used
  }

  page = svg(puzzle)
  expect page.count("class='gem'") == 10
  expect page.count("But it would reject A") + page.count("But it would accept R") == 5
}

test "a guess that allows two outlines isn't worded like one that its example doesn't refute" {
  puzzle = Puzzle(4268, :hard)
  guess = puzzle.wrong_guesses.first_where(guess => guess.rule == :both(:round_or_square, :large))
    else panic("the key has another guess")

  // "It is round or a square and it is large" can be read as this.
  expect not guess.counterexample.refutes(:or_both(:round, :square, :large))
  expect guess.rule.wording() == "it has a round or square outline and it is large"
}

// In DejaVu Sans Bold this line is 608 units wide, and its box has room for 590.
test "the end of a long guess isn't hidden under the gem beside it" {
  page = svg(Puzzle(3555, :medium))
  expect page.contains("“Accepted if it has a curved outline and (it has star facets")
  expect not page.contains("a curved outline and (it has star facets or it has at most 1<")
}
