import server/scenarios
import ./helpers { expect_report }

with scenarios

test "a wrong rule is refuted even if it earns five right ticks" {
  expect_report(
    7,
    class: """
      Desk 1; RARAR; it is small or it has step facets
      Desk 2; RARRR; small
      Desk 3; RARAR; not large
      Desk 4; ra-ar
      Desk 5; RRRAR; step

      """,
    expected: """
      Puzzle 7, medium
      Desk 1: 5/5; right rule
      Desk 2: 4/5; refuted by A2 A3 A6 A7
      Desk 3: 5/5; refuted by A2 A3 A6 A7; against own rule: Gem 4
      Desk 4: 4/5; no rule
      Desk 5: 4/5; refuted by A1 A4 A5 A8
      Right by gem: 5 4 4 4 5
      Same wrong rule: Desk 2, Desk 3
      Show A2 to Desk 2, Desk 3
      Show A1 to Desk 5

      """,
  )
}

test "a rule that fits the examples can still be wrong, and is shown none of them" {
  expect_report(
    9,
    "--level easy",
    class: """
      Desk 1; AARAR; triangle or (square and 1 fleck)
      Desk 2; AARRR; triangle and not (small and no facets and 1 fleck)
      Desk 3; AARRR; not round and not teardrop and not square
      Desk 4; AARRR; (1 fleck and square) or triangle

      """,
    expected: """
      Puzzle 9, easy
      Desk 1: 4/5; fits the examples, but wrongly accepts Gem 4
      Desk 2: 5/5; fits the examples, but wrongly rejects small triangle, no facets, 1 fleck
      Desk 3: 5/5; right rule
      Desk 4: 5/5; fits the examples, but wrongly accepts Gem 4; against own rule: Gem 4
      Right by gem: 4 4 4 3 4
      Same wrong rule: Desk 1, Desk 4

      """,
  )
}

test "larger groups come first, and so does the example that refutes the most pupils" {
  expect_report(
    12,
    "--level hard",
    class: """
      Desk 1; RAARR; 2 flecks and large
      Desk 2; RAAAA; 2 flecks
      Desk 3; RAAAA; it has 0 or 2 flecks and flecks
      Desk 4; RAARR; not small and 2 flecks
      Desk 5; RAAAA; not not it has exactly 2 flecks
      Desk 6; RAAAA; not it has 1 or 3 flecks

      """,
    expected: """
      Puzzle 12, hard
      Desk 1: 4/5; refuted by A1 A2 A6 A7
      Desk 2: 4/5; refuted by R3 R6
      Desk 3: 4/5; refuted by R3 R6
      Desk 4: 4/5; refuted by A1 A2 A6 A7
      Desk 5: 4/5; refuted by R3 R6
      Desk 6: 4/5; refuted by R1 R2 R3 R4 R6
      Right by gem: 6 6 6 4 2
      Same wrong rule: Desk 2, Desk 3, Desk 5
      Same wrong rule: Desk 1, Desk 4
      Show R3 to Desk 2, Desk 3, Desk 5, Desk 6
      Show A1 to Desk 1, Desk 4

      """,
  )
}

test "a rule may accept every gem or none, and a tie goes to the earlier example" {
  expect_report(
    7,
    class: """
      Desk 1; AAAAA; small or large
      Desk 2; RRRRR; round and square

      """,
    expected: """
      Puzzle 7, medium
      Desk 1: 2/5; refuted by R1 R2 R3 R4 R5
      Desk 2: 3/5; refuted by A1 A2 A3 A4 A5 A6 A7 A8
      Right by gem: 1 1 1 1 1
      Show A1 to Desk 2
      Show R1 to Desk 1

      """,
  )
}

test "a rule that sorts just one gem wrongly isn't right, and its verdict names that gem" {
  puzzle = Puzzle(5, each(puzzles.Level.all))
  for gem in gems.all_gems() {
    facets = if gem.facets is :smooth { "no facets" } else { gem.facets.name }
    flecks = gem.flecks.with_noun("fleck", "flecks")
    (joint, verb) = if puzzle.rule.accepts(gem) {
      ("and not", "rejects")
    } else {
      ("or", "accepts")
    }

    exception = "{gem.size} and {gem.outline} and {facets} and {flecks}"
    class = pupils.parse_class("Sam; -----; ({puzzle.rule.wording()}) {joint} ({exception})")

    verdict = if puzzle.examples.any(example => example.gem == gem) {
      "refuted by {puzzle.label(gem)}"
    } else if puzzle.tests.find(gem) is some(at) {
      "fits the examples, but wrongly {verb} Gem {at + 1}"
    } else {
      "fits the examples, but wrongly {verb} {gem.description()}"
    }

    expect text(class, puzzle).contains("\nSam: 0/5; {verdict}\n")
  }
}
