// Teachers keep printed sheets, and make their keys later, with whatever build they have then. So a
// number has to give the puzzle that it always gave. If one of these tests fails, mend the code:
// recording the new puzzles here would leave every printed sheet with the wrong key.
import codec
import sha256
import ./gems { Gem }
import ./puzzles { Level, Puzzle }

fn describe(gem: Gem) -> Text { "{gem.size} {gem.outline} {gem.facets} {gem.flecks}" }

// All that a sheet and its key have to agree on. The look of the pages is free to change.
fn record(puzzle: Puzzle) -> Text {
  var lines: List<Text> = [puzzle.rule.wording()]
  for gem in puzzle.side(true) + puzzle.side(false) {
    lines.push("{puzzle.label(gem)}: {describe(gem)}")
  }

  for at, gem in puzzle.tests { lines.push("Gem {at + 1}: {describe(gem)}") }
  lines.join("\n")
}

fn fingerprint(level: Level) -> Text {
  numbers = List.filled_by(50, number => number) + [2027, 1 << 32, Int.max_value()]
  codec.hex(sha256.sha256(numbers.map(number => record(Puzzle(number, level))).join("\n\n")))
}

test "puzzle 7, hard, is as it was first printed" {
  expect record(Puzzle(7, :hard)) == """
    it has facets or (it has only straight sides and it has exactly 3 flecks)
    A1: small square smooth 3
    A2: large round star 1
    A3: small teardrop star 3
    A4: small triangle smooth 3
    A5: large round step 1
    R1: small square smooth 1
    R2: small teardrop smooth 3
    R3: large round smooth 1
    R4: small round smooth 3
    R5: small square smooth 0
    R6: small triangle smooth 2
    Gem 1: large triangle smooth 2
    Gem 2: large triangle smooth 3
    Gem 3: small round step 0
    Gem 4: small teardrop smooth 1
    Gem 5: large square smooth 1
    """
}

test fingerprint {
  :easy   => "213e3265064657b2c454507d97290ef86bb01a7909d6759ddb9e3d0802c91469"
  :medium => "d7dde7c633b31cd264d00db9883c05c2a609655d69626688507e6040dc9e224f"
  :hard   => "9b71b1b7b8308858360ea79b73778fdd42b5c1e00821030251a11a7dcbd87b02"
}
