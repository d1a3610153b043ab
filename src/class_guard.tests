import server/scenarios { CommandResult, read_file, read_file_bytes, run_command, write_file }
import ./helpers { with_tool }

with scenarios

fn expect_class_kept(contents: [u8], arguments: Str, input: [u8] = []) {
  write_file("class.txt", contents)
  outcome = run_command(arguments, input)
  expect outcome.exit_code == 2 and outcome.stdout == ""
  expect outcome.stderr.contains("--out would replace a class file")
  expect read_file_bytes("class.txt") == contents
}

test "the file that's being read isn't replaced, whatever it holds" {
  contents = each("Sam; RARAA", "", "Name; Ticks\nAnn; RARAR")
  out = each("class.txt", "./class.txt")
  with_tool(() => expect_class_kept(contents, "mark 7 class.txt -o {out}"))
}

test "a class file that's piped in isn't replaced by its report" {
  with_tool(() => {
    class = "Ann; RARAR; small or step\n"
    expect_class_kept(class, "mark 7 - -o class.txt", input: class)
    expect run_command("mark 7 class.txt") == CommandResult {
      stdout: "Puzzle 7, medium\nAnn: 5/5; right rule\nRight by gem: 1 1 1 1 1\n",
    }
  })
}

table Padding | text: Str {
  nothing     | ""
  spaces      | " \t\u{a0}"
  line_end    | "\r"
  one_mark    | "\u{feff}"
  two_marks   | "\u{feff}\u{feff} "
}

table TickLetter | text: Str {
  accepted       | "A"
  rejected       | "r"
  blank          | "-"
}

// The name and the rest can be any bytes, since a class file with mistakes is worth keeping too.
data ClassFile {
  blank_lines: List<Padding>,
  indent: Padding,
  name: List<u8>,
  ticks: [TickLetter; 5],
  has_rule: Bool,
  rest: List<u8>,
}

fn ClassFile.contents(self) -> List<u8> {
  concat([
    @blank_lines.map(blank => "{blank.text}\n").join(""),
    "{@indent.text}Z",
    @name.filter(byte => byte is not ';' | '\n'),
    "; {@ticks.map(tick => tick.text).join("")}",
    if @has_rule { "\u{a0};" } else { "\r\n" },
    @rest,
  ])
}

test "no class file is replaced, whichever class is marked" (file: ClassFile) {
  with_tool(() => {
    write_file("other.txt", "Sam; RARAR")
    expect_class_kept(file.contents(), "mark 7 other.txt -o class.txt")
    expect_class_kept(file.contents(), "mark 7 - -o class.txt", input: file.contents())
  })
}

test "a class file that's saved while mark waits for its input isn't replaced" {
  with_tool(() => {
    marking = scenarios.start_command("mark 7 - -o class.txt")
    expect marking.wait_for_exit(1s) is none
    write_file("class.txt", "Ann; RARAR")
    marking.type_text("Sam; RARAR\n")
    marking.close_input()
    expect marking.wait_for_exit(1s) == 2
    expect read_file("class.txt") == "Ann; RARAR"
  })
}

test "replacing a class file is refused before a bad gem is" {
  with_tool(() => {
    write_file("other.txt", "Desk 1; RARAR\n")
    expect_class_kept(
      "\u{feff}\r\nDesk 2; ra-ar; shiny\n",
      "mark 7 other.txt -o class.txt --add shiny",
    )
  })
}

test "a report replaces any other file" {
  contents = each(
    "Puzzle 7, medium\nAnn: 5/5; right rule\nRight by gem: 1 1 1 1 1\n",
    "",
    "\u{feff}\n \n",
    "Ann",
    "\u{feff} ; RARAR",
    "Ann; RARA; small",
    "Ann; RARARA",
    "Ann; small; RARAR",
    "Notes\nAnn; RARAR",
  )
  with_tool(() => {
    write_file("report.txt", contents)
    expect run_command("mark 7 - -o report.txt", input: "Desk 2; RARRR; small\n")
      == CommandResult {}
    expect read_file("report.txt") == """
      Puzzle 7, medium
      Desk 2: 4/5; refuted by A2 A3 A6 A7
      Right by gem: 1 1 1 0 1
      Show A2 to Desk 2

      """
  })
}

test "the other commands replace even a class file" {
  command = each("sheet 7", "key 7", "rivals 7")
  with_tool(() => {
    write_file("class.txt", "Ann; RARAR")
    expect run_command("{command} -o class.txt") == CommandResult {}
    expect read_file("class.txt") == run_command(command).stdout
  })
}
