// For the tests that run the real main, on a simulated machine.
import server/scenarios { CommandResult, read_file, run_command, write_file }
import ./main

pub fn with_tool(scene: fn()) { scenarios.run(main.main, autostart: false, scene) }

// Marks the class from standard input, and then from a file.
pub fn expect_report(number: Int, options: Str = "", class: Str, expected: Str) {
  with_tool(() => {
    printed = CommandResult { stdout: expected }
    expect run_command("mark {number} - {options}", input: class) == printed
    write_file("class.txt", class)
    expect run_command("mark {number} class.txt {options}") == printed
  })
}

// Expects `mark` to exit with 1, and neither print nor save a report. Returns what it says instead.
pub fn complaint_about(class: Str, arguments: Str = "mark 7 -") -> Text {
  var complaint = ""
  with_tool(() => {
    outcome = run_command(arguments, input: class)
    expect outcome.exit_code == 1 and outcome.stdout == ""
    write_file("marks.txt", "last week's")
    expect run_command("{arguments} --out marks.txt", input: class) == outcome
    expect read_file("marks.txt") == "last week's"
    complaint = outcome.stderr
  })

  complaint
}
