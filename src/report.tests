test "a rule that sorts just one gem wrongly isn't right, and its verdict names that gem" {
  puzzle = Puzzle(5, each(puzzles.Level.all))
  for gem in gems.all_gems() {
    facets = if gem.facets is :smooth { "no facets" } else { gem.facets.name }
    flecks = gem.flecks.with_noun("fleck", "flecks")
    (joint, verb) = if puzzle.rule.accepts(gem) {
      ("and not", "rejects")
    } else {
      ("or", "accepts")
    }

    exception = "{gem.size} and {gem.outline} and {facets} and {flecks}"
    class = pupils.parse_class("Sam; -----; ({puzzle.rule.wording()}) {joint} ({exception})")

    verdict = if puzzle.examples.any(example => example.gem == gem) {
      "refuted by {puzzle.label(gem)}"
    } else if puzzle.tests.find(gem) is some(at) {
      "fits the examples, but wrongly {verb} Gem {at + 1}"
    } else {
      "fits the examples, but wrongly {verb} {gem.description()}"
    }

    expect text(class, puzzle).contains("\nSam: 0/5; {verdict}\n")
  }
}
