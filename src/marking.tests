// The class files that `mark` takes or refuses, and then the typed rules.
import server/scenarios { CommandResult, run_command }
import ./helpers { complaint_about, expect_report, with_tool }

with scenarios

test "a class is marked from standard input, however it's spaced" {
  expect_report(
    12,
    "--level hard",
    class: "\u{feff} Desk 1 ;raaar;2 FLECKS and NOT(small  and step)\r\n\r\n"
      + "Desk 2; AA-RR; It has exactly 2 flecks and (it is large or it has no step facets)\r\n"
      + "Desk 3; -----;",
    expected: """
      Puzzle 12, hard
      Desk 1: 5/5; right rule
      Desk 2: 2/5; right rule; against own rule: Gem 1, Gem 4
      Desk 3: 0/5; no rule
      Right by gem: 1 2 1 1 2

      """,
  )
}

test "joined files are marked, and different names are printed as typed" {
  expect_report(
    7,
    class: "\u{feff}Desk 1; RARAR\n\u{feff}\r\n\u{feff}Desk1; RRRRR\ndesk  1; RARRR; small\n",
    expected: """
      Puzzle 7, medium
      Desk 1: 5/5; no rule
      Desk1: 3/5; no rule
      desk  1: 4/5; refuted by A2 A3 A6 A7
      Right by gem: 3 2 3 1 3
      Show A2 to desk  1

      """,
  )
}

test "a repeated name isn't hidden by its spacing or a byte order mark" {
  class = each(
    "Desk 1; RARAR\nDesk\t1; RRRRR\n",
    "Desk\u{a0}1; RARAR\nDesk 1; RRRRR\n",
    "\u{feff}Ann; RARAR\n\u{feff}Ann; RRRRR\n",
    "\u{feff}Desk 1; RARAR\n\u{feff}Desk\u{a0}\t1; RRRRR\n",
  )
  expect complaint_about(class).starts_with("gemsort: line 2: change the name")
}

test "a class with a bad line or no pupils gets no report" {
  (class, complaint) = each(
    ("Desk 1; RARAR; small or step and large\n", "brackets"),
    ("Desk 1; RARAR; small or step\nDesk 2; RARAR; small or shiny\n", "shiny"),
    ("Desk 1; RARAR; small\nDesk 2; RARA; small\n\nDesk 1; RARAR; step\n", "line 4"),
    ("\n", "no pupils"),
    ("\u{feff}\r\n \n", "no pupils"),
  )
  expect complaint_about(class).contains(complaint)
}

test "a class file that can't be read is reported" {
  with_tool(() => {
    expect run_command("mark 7 class.txt")
      == CommandResult { exit_code: 1, stderr: "gemsort: \"class.txt\": no such file or folder\n" }
  })
}

test "a rule may name its facets in full, and end with a full stop" {
  expect_report(
    7,
    class: """
      Desk 1; RARAR; (small or step facets).
      Desk 2; RARAR; it is small or it has step facets.
      Desk 3; RAAAR; not star facets

      """,
    expected: """
      Puzzle 7, medium
      Desk 1: 5/5; right rule
      Desk 2: 5/5; right rule
      Desk 3: 4/5; refuted by A5 A8 R1 R2 R3
      Right by gem: 3 3 2 3 3
      Show A5 to Desk 3

      """,
  )
}

test "“not” and “or” are marked wherever they have one reading" {
  expect_report(
    18,
    "--level easy",
    class: """
      Desk 1; RAARA; not (square or triangle)
      Desk 2; -----; (not square) or triangle
      Desk 3; -----; triangle or not square
      Desk 4; -----; not square or small

      """,
    expected: """
      Puzzle 18, easy
      Desk 1: 5/5; right rule
      Desk 2: 0/5; refuted by R2 R5 R6 R7
      Desk 3: 0/5; refuted by R2 R5 R6 R7
      Desk 4: 0/5; refuted by R2 R4 R5 R6 R7 R8 R9 R10 R11
      Right by gem: 1 1 1 1 1
      Same wrong rule: Desk 2, Desk 3
      Show R2 to Desk 2, Desk 3, Desk 4

      """,
  )
}

test "a rule that only looks unclear is marked" {
  expect_report(
    0,
    "--level easy",
    class: """
      Desk 1; ARRRA; square or triangle .
      Desk 2; AAAAA; not square or not triangle
      Desk 3; RAAAA; not square or (triangle)
      Desk 4; ARAAA; no facets or flecks

      """,
    expected: """
      Puzzle 0, easy
      Desk 1: 5/5; right rule
      Desk 2: 2/5; refuted by R1 R2 R3 R4 R5 R6 R7 R8 R9 R10 R11 R12 R13
      Desk 3: 1/5; refuted by A3 A5 A8 A10 A13 R1 R2 R3 R4 R5 R6 R7 R8 R9 R10 R11 R12 R13
      Desk 4: 3/5; refuted by A2 A10 R1 R2 R3 R4 R5 R6 R8 R9 R10 R12 R13
      Right by gem: 3 2 1 1 4
      Show R1 to Desk 2, Desk 3, Desk 4

      """,
  )
}

test "a rule with two readings is sent back for brackets, and isn't marked" {
  (arguments, class, line) = each(
    ("mark 18 - --level easy", "Desk 1; RAARA; it is not a square or triangle\n", 1),
    (
      "mark 7 -",
      "Desk 1; RARAR; not large or step\nDesk 2; RARAR; small and (not star or step)\n",
      2,
    ),
  )
  complaint = complaint_about(class, arguments)
  expect complaint.lines().size == 1 and complaint.starts_with("gemsort: line {line}: add brackets")
}

test "a rule of 501 characters is sent back, and one of 500 isn't" {
  nots = "not ".repeat(124)
  expect complaint_about("Desk 1; RARAR; {nots}star\nDesk 2; RARAR; {nots}small\n")
    == "gemsort: line 2: shorten the rule to 500 characters\n"
}
