// The gems that `--add` takes, and then those that it refuses.
import server/scenarios { CommandResult, read_file, run_command, write_file }
import ./helpers { expect_report, with_tool }

with scenarios

fn adding(descriptions: [Str]) -> Text { descriptions.map(gem => " --add '{gem}'").join("") }

test "an added gem refutes a rule that fitted every example" {
  expect_report(
    9,
    "--level easy" + adding(["small triangle, no facets, 1 fleck"]),
    class: """
      Desk 1; AARRR; triangle and not (small and no facets and 1 fleck)
      Desk 2; AARRR; triangle

      """,
    expected: """
      Puzzle 9, easy +1
      Desk 1: 5/5; refuted by A13
      Desk 2: 5/5; right rule
      Right by gem: 2 2 2 2 2
      Show A13 to Desk 1

      """,
  )
}

test "three gems can be added, and are labeled in the order given" {
  expect_report(
    7,
    adding([
      "large triangle, star facets, 0 flecks",
      "small square, step facets, 1 fleck",
      "large round, step facets, 2 flecks",
    ]),
    class: """
      Desk 1; RARAR; (small or step) and not (small and step)
      Desk 2; RARRR; small
      Desk 3; AAAAA; small or large

      """,
    expected: """
      Puzzle 7, medium +3
      Desk 1: 5/5; refuted by A9
      Desk 2: 4/5; refuted by A2 A3 A6 A7 A10
      Desk 3: 2/5; refuted by R1 R2 R3 R4 R5 R6
      Right by gem: 2 3 2 2 2
      Show A2 to Desk 2
      Show A9 to Desk 1
      Show R1 to Desk 3

      """,
  )
}

test "an added gem is shown first if it refutes the most pupils, however it's typed" {
  expect_report(
    12,
    "--level hard" + adding([" SMALL Round ,no  facets, 2 Flecks "]),
    class: """
      Desk 1; RAARR; 2 flecks and large
      Desk 2; RAAAR; 2 flecks and (large or not step) and not (small and round)

      """,
    expected: """
      Puzzle 12, hard +1
      Desk 1: 4/5; refuted by A1 A2 A6 A7 A8
      Desk 2: 5/5; refuted by A8
      Right by gem: 2 2 2 1 2
      Show A8 to Desk 1, Desk 2

      """,
  )
}

// The last gem is the one at fault.
fn expect_cant_add(descriptions: [Str], reason: Str) {
  stderr = "gemsort: can't add \"{descriptions[descriptions.size - 1]}\": {reason}\n"
  write_file("saved", "last week's")
  for command in ["sheet 7", "key 7", "rivals 7", "mark 7 -", "mark 7 missing.txt"] {
    for out in ["", " --out saved"] {
      expect run_command(command + adding(descriptions) + out, input: "Sam; RARAR")
        == CommandResult { exit_code: 2, stderr }
    }
  }

  expect read_file("saved") == "last week's"
}

test "a badly described gem is refused" {
  with_tool(
    () => expect_cant_add(
      ["small round, 1 fleck"],
      `write it like "small round, no facets, 1 fleck" or "large square, star facets, 0 flecks"`,
    )
  )
}

test "a fourth gem is refused" {
  four = [
    "small round, step facets, 0 flecks",
    "small round, step facets, 1 fleck",
    "small round, step facets, 2 flecks",
    "small round, step facets, 3 flecks",
  ]
  with_tool(() => expect_cant_add(four, "at most 3 gems can be added"))
}

test "a gem that's given twice is refused" {
  twice = ["small round, no facets, 1 fleck", "Small round, no facets, 1 fleck"]
  with_tool(() => expect_cant_add(twice, "it's given twice"))
}

test "an example or a test gem is refused, by its label" {
  with_tool(() => {
    expect_cant_add(["large triangle, no facets, 2 flecks"], "it's already example R2")
    expect_cant_add(
      ["large round, step facets, 0 flecks"],
      "it's Gem 4, which pupils have to sort for themselves",
    )
  })
}
