test "every rule but the hidden one is listed, with an example against it" {
  puzzle = Puzzle(3, each(puzzles.Level.all))
  text = listing(puzzle)
  var wordings = Set<Text>()
  for line in text.lines() {
    (wording, some(labels)) = line.cut(':') else panic("a line has no colon")
    expect not labels.is_blank()
    wordings.add(wording)
  }

  expect wordings.size == 16_131 and not wordings.has(puzzle.rule.wording())
}
