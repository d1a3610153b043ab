// These tests run the real main on a simulated machine.
import server/scenarios { CommandResult, read_file, run_command, write_file }

fn with_tool(scene: fn()) { scenarios.run(main, autostart: false, scene) }

test "the sheet is printed or saved" with scenarios {
  with_tool(() => {
    expect run_command("sheet 7") == CommandResult { stdout: sheet.svg(Puzzle(7, :medium)) }
    expect run_command("sheet 8 --level hard -o a.svg") == CommandResult {}
    expect read_file("a.svg") == sheet.svg(Puzzle(8, :hard))
  })
}

test "the key is for the same puzzle" with scenarios {
  with_tool(() => {
    expect run_command("key 8 -l hard") == CommandResult { stdout: key.svg(Puzzle(8, :hard)) }
  })
}

test "--out replaces a longer file that's already there" with scenarios {
  with_tool(() => {
    page = key.svg(Puzzle(8, :medium))
    write_file("a.svg", page + "left over")
    expect run_command("key 8 --out a.svg") == CommandResult {}
    expect read_file("a.svg") == page
  })
}

test "a wrong command line is refused" with scenarios {
  with_tool(() => {
    for arguments in [
      "",
      "sheet",
      "sheet -1",
      "sheet x",
      "sheet 9223372036854775808",
      "sheet 1 -l 4",
    ] {
      outcome = run_command(arguments)
      expect outcome.exit_code == 2 and outcome.stdout == "" and outcome.stderr != ""
    }
  })
}

test "a file that can't be saved is reported" with scenarios {
  with_tool(() => {
    expect run_command("sheet 1 -o missing/a.svg") == CommandResult {
      exit_code: 1,
      stderr: "gemsort: \"missing/a.svg\": no such file or folder\n",
    }
  })
}
