// These tests run the real main on a simulated machine.
import server/scenarios { CommandResult, read_file, read_file_bytes, run_command, write_file }

fn with_tool(scene: fn()) { scenarios.run(main, autostart: false, scene) }

// Marks the class from standard input, and then from a file.
fn expect_report(number: Int, options: Str = "", class: Str, expected: Str) {
  with_tool(() => {
    printed = CommandResult { stdout: expected }
    expect run_command("mark {number} - {options}", input: class) == printed
    write_file("class.txt", class)
    expect run_command("mark {number} class.txt {options}") == printed
  })
}

// Expects `mark` to exit with 1, and neither print nor save a report. Returns what it says instead.
fn complaint_about(class: Str, arguments: Str = "mark 7 -") -> Text {
  var complaint = ""
  with_tool(() => {
    outcome = run_command(arguments, input: class)
    expect outcome.exit_code == 1 and outcome.stdout == ""
    write_file("marks.txt", "last week's")
    expect run_command("{arguments} --out marks.txt", input: class) == outcome
    expect read_file("marks.txt") == "last week's"
    complaint = outcome.stderr
  })

  complaint
}

test "the sheet is printed or saved" with scenarios {
  with_tool(() => {
    expect run_command("sheet 7") == CommandResult { stdout: sheet.svg(Puzzle(7, :medium)) }
    expect run_command("sheet 8 --level hard -o a.svg") == CommandResult {}
    expect read_file("a.svg") == sheet.svg(Puzzle(8, :hard))
  })
}

test "the key is for the same puzzle" with scenarios {
  with_tool(() => {
    expect run_command("key 8 -l hard") == CommandResult { stdout: key.svg(Puzzle(8, :hard)) }
  })
}

test "--out replaces a longer file that's already there" with scenarios {
  with_tool(() => {
    page = key.svg(Puzzle(8, :medium))
    write_file("a.svg", page + "left over")
    expect run_command("key 8 --out a.svg") == CommandResult {}
    expect read_file("a.svg") == page
  })
}

test "a wrong command line is refused" with scenarios {
  with_tool(() => {
    for arguments in [
      "",
      "sheet",
      "sheet -1",
      "sheet x",
      "sheet 9223372036854775808",
      "sheet 1 -l 4",
      "mark 7",
    ] {
      outcome = run_command(arguments)
      expect outcome.exit_code == 2 and outcome.stdout == "" and outcome.stderr != ""
    }
  })
}

test "a file that can't be saved is reported" with scenarios {
  with_tool(() => {
    expect run_command("sheet 1 -o missing/a.svg") == CommandResult {
      exit_code: 1,
      stderr: "gemsort: \"missing/a.svg\": no such file or folder\n",
    }
  })
}

test "a class is marked from standard input, however it's spaced" with scenarios {
  expect_report(
    12,
    "--level hard",
    class: "\u{feff} Desk 1 ;raaar;2 FLECKS and NOT(small  and step)\r\n\r\n"
      + "Desk 2; AA-RR; It has exactly 2 flecks and (it is large or it has no step facets)\r\n"
      + "Desk 3; -----;",
    expected: """
      Puzzle 12, hard
      Desk 1: 5/5; right rule
      Desk 2: 2/5; right rule; against own rule: Gem 1, Gem 4
      Desk 3: 0/5; no rule
      Right by gem: 1 2 1 1 2

      """,
  )
}

test "a report is saved" with scenarios {
  with_tool(() => {
    write_file("class.txt", "Sam; RARAA")
    expect run_command("mark 7 class.txt -o marks.txt") == CommandResult {}
    expect read_file("marks.txt")
      == "Puzzle 7, medium\nSam: 4/5; no rule\nRight by gem: 1 1 1 1 0\n"
  })
}

fn expect_class_kept(contents: [u8], arguments: Str, input: [u8] = []) {
  write_file("class.txt", contents)
  outcome = run_command(arguments, input)
  expect outcome.exit_code == 2 and outcome.stdout == ""
  expect outcome.stderr.contains("--out would replace a class file")
  expect read_file_bytes("class.txt") == contents
}

test "a class file that's piped in isn't replaced by its report" with scenarios {
  with_tool(() => {
    class = "Ann; RARAR; small or step\n"
    expect_class_kept(class, "mark 7 - -o class.txt", input: class)
    expect run_command("mark 7 class.txt") == CommandResult {
      stdout: "Puzzle 7, medium\nAnn: 5/5; right rule\nRight by gem: 1 1 1 1 1\n",
    }
  })
}

table Padding | text: Str {
  nothing     | ""
  spaces      | " \t\u{a0}"
  line_end    | "\r"
  one_mark    | "\u{feff}"
  two_marks   | "\u{feff}\u{feff} "
}

table TickLetter | text: Str {
  accepted       | "A"
  rejected       | "r"
  blank          | "-"
}

// The name and the rest can be any bytes, since a class file with mistakes is worth keeping too.
data ClassFile {
  blank_lines: List<Padding>,
  indent: Padding,
  name: List<u8>,
  ticks: [TickLetter; 5],
  has_rule: Bool,
  rest: List<u8>,
}

fn ClassFile.contents(self) -> List<u8> {
  concat([
    @blank_lines.map(blank => "{blank.text}\n").join(""),
    "{@indent.text}Z",
    @name.filter(byte => byte is not ';' | '\n'),
    "; {@ticks.map(tick => tick.text).join("")}",
    if @has_rule { "\u{a0};" } else { "\r\n" },
    @rest,
  ])
}

test "no class file is replaced, whichever class is marked" (file: ClassFile) with scenarios {
  with_tool(() => {
    write_file("other.txt", "Sam; RARAR")
    expect_class_kept(file.contents(), "mark 7 other.txt -o class.txt")
    expect_class_kept(file.contents(), "mark 7 - -o class.txt", input: file.contents())
  })
}

test "the file that's being read isn't replaced, whatever it holds" with scenarios {
  contents = each("Sam; RARAA", "", "Name; Ticks\nAnn; RARAR")
  out = each("class.txt", "./class.txt")
  with_tool(() => expect_class_kept(contents, "mark 7 class.txt -o {out}"))
}

test "a class file that's saved while mark waits for its input isn't replaced" with scenarios {
  with_tool(() => {
    marking = scenarios.start_command("mark 7 - -o class.txt")
    expect marking.wait_for_exit(1s) is none
    write_file("class.txt", "Ann; RARAR")
    marking.type_text("Sam; RARAR\n")
    marking.close_input()
    expect marking.wait_for_exit(1s) == 2
    expect read_file("class.txt") == "Ann; RARAR"
  })
}

test "a report replaces any other file" with scenarios {
  contents = each(
    "Puzzle 7, medium\nAnn: 5/5; right rule\nRight by gem: 1 1 1 1 1\n",
    "",
    "\u{feff}\n \n",
    "Ann",
    "\u{feff} ; RARAR",
    "Ann; RARA; small",
    "Ann; RARARA",
    "Ann; small; RARAR",
    "Notes\nAnn; RARAR",
  )
  with_tool(() => {
    write_file("report.txt", contents)
    expect run_command("mark 7 - -o report.txt", input: "Desk 2; RARRR; small\n")
      == CommandResult {}
    expect read_file("report.txt") == """
      Puzzle 7, medium
      Desk 2: 4/5; refuted by A2 A3 A6 A7
      Right by gem: 1 1 1 0 1
      Show A2 to Desk 2

      """
  })
}

test "the other commands replace even a class file" with scenarios {
  command = each("sheet 7", "key 7", "rivals 7")
  with_tool(() => {
    write_file("class.txt", "Ann; RARAR")
    expect run_command("{command} -o class.txt") == CommandResult {}
    expect read_file("class.txt") == run_command(command).stdout
  })
}

test "a class with a bad line or no pupils gets no report" with scenarios {
  (class, complaint) = each(
    ("Desk 1; RARAR; small or step and large\n", "brackets"),
    ("Desk 1; RARAR; small or step\nDesk 2; RARAR; small or shiny\n", "shiny"),
    ("Desk 1; RARAR; small\nDesk 2; RARA; small\n\nDesk 1; RARAR; step\n", "line 4"),
    ("\n", "no pupils"),
  )
  expect complaint_about(class).contains(complaint)
}

test "a repeated name isn't hidden by its spacing or a byte order mark" with scenarios {
  class = each(
    "Desk 1; RARAR\nDesk\t1; RRRRR\n",
    "Desk\u{a0}1; RARAR\nDesk 1; RRRRR\n",
    "\u{feff}Ann; RARAR\n\u{feff}Ann; RRRRR\n",
    "\u{feff}Desk 1; RARAR\n\u{feff}Desk\u{a0}\t1; RRRRR\n",
  )
  expect complaint_about(class).starts_with("gemsort: line 2: change the name")
}

test "joined files are marked, and different names are printed as typed" with scenarios {
  expect_report(
    7,
    class: "\u{feff}Desk 1; RARAR\n\u{feff}\r\n\u{feff}Desk1; RRRRR\ndesk  1; RARRR; small\n",
    expected: """
      Puzzle 7, medium
      Desk 1: 5/5; no rule
      Desk1: 3/5; no rule
      desk  1: 4/5; refuted by A2 A3 A6 A7
      Right by gem: 3 2 3 1 3
      Show A2 to desk  1

      """,
  )
}

test "a class file that can't be read is reported" with scenarios {
  with_tool(() => {
    expect run_command("mark 7 class.txt")
      == CommandResult { exit_code: 1, stderr: "gemsort: \"class.txt\": no such file or folder\n" }
  })
}

test "a wrong rule is refuted even if it earns five right ticks" with scenarios {
  expect_report(
    7,
    class: """
      Desk 1; RARAR; it is small or it has step facets
      Desk 2; RARRR; small
      Desk 3; RARAR; not large
      Desk 4; ra-ar
      Desk 5; RRRAR; step

      """,
    expected: """
      Puzzle 7, medium
      Desk 1: 5/5; right rule
      Desk 2: 4/5; refuted by A2 A3 A6 A7
      Desk 3: 5/5; refuted by A2 A3 A6 A7; against own rule: Gem 4
      Desk 4: 4/5; no rule
      Desk 5: 4/5; refuted by A1 A4 A5 A8
      Right by gem: 5 4 4 4 5
      Same wrong rule: Desk 2, Desk 3
      Show A2 to Desk 2, Desk 3
      Show A1 to Desk 5

      """,
  )
}

test "a rule that fits the examples can still be wrong, and is shown none of them" with scenarios {
  expect_report(
    9,
    "--level easy",
    class: """
      Desk 1; AARAR; triangle or (square and 1 fleck)
      Desk 2; AARRR; triangle and not (small and no facets and 1 fleck)
      Desk 3; AARRR; not round and not teardrop and not square
      Desk 4; AARRR; (1 fleck and square) or triangle

      """,
    expected: """
      Puzzle 9, easy
      Desk 1: 4/5; fits the examples, but wrongly accepts Gem 4
      Desk 2: 5/5; fits the examples, but wrongly rejects small triangle, no facets, 1 fleck
      Desk 3: 5/5; right rule
      Desk 4: 5/5; fits the examples, but wrongly accepts Gem 4; against own rule: Gem 4
      Right by gem: 4 4 4 3 4
      Same wrong rule: Desk 1, Desk 4

      """,
  )
}

test "larger groups come first, and so does the example that refutes the most pupils"
    with scenarios {
  expect_report(
    12,
    "--level hard",
    class: """
      Desk 1; RAARR; 2 flecks and large
      Desk 2; RAAAA; 2 flecks
      Desk 3; RAAAA; it has 0 or 2 flecks and flecks
      Desk 4; RAARR; not small and 2 flecks
      Desk 5; RAAAA; not not it has exactly 2 flecks
      Desk 6; RAAAA; not it has 1 or 3 flecks

      """,
    expected: """
      Puzzle 12, hard
      Desk 1: 4/5; refuted by A1 A2 A6 A7
      Desk 2: 4/5; refuted by R3 R6
      Desk 3: 4/5; refuted by R3 R6
      Desk 4: 4/5; refuted by A1 A2 A6 A7
      Desk 5: 4/5; refuted by R3 R6
      Desk 6: 4/5; refuted by R1 R2 R3 R4 R6
      Right by gem: 6 6 6 4 2
      Same wrong rule: Desk 2, Desk 3, Desk 5
      Same wrong rule: Desk 1, Desk 4
      Show R3 to Desk 2, Desk 3, Desk 5, Desk 6
      Show A1 to Desk 1, Desk 4

      """,
  )
}

test "a rule may accept every gem or none, and a tie goes to the earlier example" with scenarios {
  expect_report(
    7,
    class: """
      Desk 1; AAAAA; small or large
      Desk 2; RRRRR; round and square

      """,
    expected: """
      Puzzle 7, medium
      Desk 1: 2/5; refuted by R1 R2 R3 R4 R5
      Desk 2: 3/5; refuted by A1 A2 A3 A4 A5 A6 A7 A8
      Right by gem: 1 1 1 1 1
      Show A1 to Desk 2
      Show R1 to Desk 1

      """,
  )
}

test "a rule may name its facets in full, and end with a full stop" with scenarios {
  expect_report(
    7,
    class: """
      Desk 1; RARAR; (small or step facets).
      Desk 2; RARAR; it is small or it has step facets.
      Desk 3; RAAAR; not star facets

      """,
    expected: """
      Puzzle 7, medium
      Desk 1: 5/5; right rule
      Desk 2: 5/5; right rule
      Desk 3: 4/5; refuted by A5 A8 R1 R2 R3
      Right by gem: 3 3 2 3 3
      Show A5 to Desk 3

      """,
  )
}

test "a rule with two readings is sent back for brackets, and isn't marked" with scenarios {
  (arguments, class, line) = each(
    ("mark 18 - --level easy", "Desk 1; RAARA; it is not a square or triangle\n", 1),
    (
      "mark 7 -",
      "Desk 1; RARAR; not large or step\nDesk 2; RARAR; small and (not star or step)\n",
      2,
    ),
  )
  complaint = complaint_about(class, arguments)
  expect complaint.lines().size == 1 and complaint.starts_with("gemsort: line {line}: add brackets")
}

test "“not” and “or” are marked wherever they have one reading" with scenarios {
  expect_report(
    18,
    "--level easy",
    class: """
      Desk 1; RAARA; not (square or triangle)
      Desk 2; -----; (not square) or triangle
      Desk 3; -----; triangle or not square
      Desk 4; -----; not square or small

      """,
    expected: """
      Puzzle 18, easy
      Desk 1: 5/5; right rule
      Desk 2: 0/5; refuted by R2 R5 R6 R7
      Desk 3: 0/5; refuted by R2 R5 R6 R7
      Desk 4: 0/5; refuted by R2 R4 R5 R6 R7 R8 R9 R10 R11
      Right by gem: 1 1 1 1 1
      Same wrong rule: Desk 2, Desk 3
      Show R2 to Desk 2, Desk 3, Desk 4

      """,
  )
}

fn adding(descriptions: [Str]) -> Text { descriptions.map(gem => " --add '{gem}'").join("") }

test "an added gem refutes a rule that fitted every example" with scenarios {
  expect_report(
    9,
    "--level easy" + adding(["small triangle, no facets, 1 fleck"]),
    class: """
      Desk 1; AARRR; triangle and not (small and no facets and 1 fleck)
      Desk 2; AARRR; triangle

      """,
    expected: """
      Puzzle 9, easy +1
      Desk 1: 5/5; refuted by A13
      Desk 2: 5/5; right rule
      Right by gem: 2 2 2 2 2
      Show A13 to Desk 1

      """,
  )
}

test "three gems can be added, and are labeled in the order given" with scenarios {
  expect_report(
    7,
    adding([
      "large triangle, star facets, 0 flecks",
      "small square, step facets, 1 fleck",
      "large round, step facets, 2 flecks",
    ]),
    class: """
      Desk 1; RARAR; (small or step) and not (small and step)
      Desk 2; RARRR; small
      Desk 3; AAAAA; small or large

      """,
    expected: """
      Puzzle 7, medium +3
      Desk 1: 5/5; refuted by A9
      Desk 2: 4/5; refuted by A2 A3 A6 A7 A10
      Desk 3: 2/5; refuted by R1 R2 R3 R4 R5 R6
      Right by gem: 2 3 2 2 2
      Show A2 to Desk 2
      Show A9 to Desk 1
      Show R1 to Desk 3

      """,
  )
}

test "an added gem is shown first if it refutes the most pupils, however it's typed"
    with scenarios {
  expect_report(
    12,
    "--level hard" + adding([" SMALL Round ,no  facets, 2 Flecks "]),
    class: """
      Desk 1; RAARR; 2 flecks and large
      Desk 2; RAAAR; 2 flecks and (large or not step) and not (small and round)

      """,
    expected: """
      Puzzle 12, hard +1
      Desk 1: 4/5; refuted by A1 A2 A6 A7 A8
      Desk 2: 5/5; refuted by A8
      Right by gem: 2 2 2 1 2
      Show A8 to Desk 1, Desk 2

      """,
  )
}

// The last gem is the one at fault.
fn expect_cant_add(descriptions: [Str], reason: Str) {
  stderr = "gemsort: can't add \"{descriptions[descriptions.size - 1]}\": {reason}\n"
  write_file("saved", "last week's")
  for command in ["sheet 7", "key 7", "rivals 7", "mark 7 -", "mark 7 missing.txt"] {
    for out in ["", " --out saved"] {
      expect run_command(command + adding(descriptions) + out, input: "Sam; RARAR")
        == CommandResult { exit_code: 2, stderr }
    }
  }

  expect read_file("saved") == "last week's"
}

test "a badly described gem is refused" with scenarios {
  with_tool(
    () => expect_cant_add(
      ["small round, 1 fleck"],
      `write it like "small round, no facets, 1 fleck" or "large square, star facets, 0 flecks"`,
    )
  )
}

test "a fourth gem is refused" with scenarios {
  four = [
    "small round, step facets, 0 flecks",
    "small round, step facets, 1 fleck",
    "small round, step facets, 2 flecks",
    "small round, step facets, 3 flecks",
  ]
  with_tool(() => expect_cant_add(four, "at most 3 gems can be added"))
}

test "a gem that's given twice is refused" with scenarios {
  twice = ["small round, no facets, 1 fleck", "Small round, no facets, 1 fleck"]
  with_tool(() => expect_cant_add(twice, "it's given twice"))
}

test "an example or a test gem is refused, by its label" with scenarios {
  with_tool(() => {
    expect_cant_add(["large triangle, no facets, 2 flecks"], "it's already example R2")
    expect_cant_add(
      [Puzzle(7, :medium).tests[3].description()],
      "it's Gem 4, which pupils have to sort for themselves",
    )
  })
}
