// The command line, and printing or saving. These files run whole commands too:
// - marking.tests, for the class files and typed rules that `mark` takes or refuses
// - report.tests, for what its report says
// - class_guard.tests, for the files that its `--out` may replace
// - adding.tests, for `--add`
import server/scenarios { CommandResult, read_file, run_command, write_file }
import ./helpers { expect_report, with_tool }

with scenarios

test "a wrong command line is refused" {
  with_tool(() => {
    for arguments in [
      "",
      "sheet",
      "sheet -1",
      "sheet x",
      "sheet 9223372036854775808",
      "sheet 1 -l 4",
      "mark 7",
    ] {
      outcome = run_command(arguments)
      expect outcome.exit_code == 2 and outcome.stdout == "" and outcome.stderr != ""
    }
  })
}

test "the largest number names a puzzle" {
  expect_report(
    9223372036854775807,
    "-l hard",
    class: "Desk 1; RRRAA; small and flecks and not triangle\nDesk 2; RARAA; small\n",
    expected: """
      Puzzle 9223372036854775807, hard
      Desk 1: 5/5; right rule
      Desk 2: 4/5; refuted by R1 R2 R4 R5 R6 R7
      Right by gem: 2 1 2 2 2
      Show R1 to Desk 2

      """,
  )
}

test "the sheet is printed or saved" {
  with_tool(() => {
    expect run_command("sheet 7") == CommandResult { stdout: sheet.svg(Puzzle(7, :medium)) }
    expect run_command("sheet 8 --level hard -o a.svg") == CommandResult {}
    expect read_file("a.svg") == sheet.svg(Puzzle(8, :hard))
  })
}

test "the key is for the same puzzle" {
  with_tool(() => {
    expect run_command("key 8 -l hard") == CommandResult { stdout: key.svg(Puzzle(8, :hard)) }
  })
}

test "a report is saved" {
  with_tool(() => {
    write_file("class.txt", "Sam; RARAA")
    expect run_command("mark 7 class.txt -o marks.txt") == CommandResult {}
    expect read_file("marks.txt")
      == "Puzzle 7, medium\nSam: 4/5; no rule\nRight by gem: 1 1 1 1 0\n"
  })
}

test "--out replaces a longer file that's already there" {
  with_tool(() => {
    page = key.svg(Puzzle(8, :medium))
    write_file("a.svg", page + "left over")
    expect run_command("key 8 --out a.svg") == CommandResult {}
    expect read_file("a.svg") == page
  })
}

test "a file that can't be saved is reported" {
  (command, out) = each(("sheet 1", "missing/a.svg"), ("key 7", "missing/key.svg"))
  with_tool(() => {
    expect run_command("{command} -o {out}")
      == CommandResult { exit_code: 1, stderr: "gemsort: \"{out}\": no such file or folder\n" }
  })
}
