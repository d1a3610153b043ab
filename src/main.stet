import cli
import io
import ./class_guard
import ./gems { Gem }
import ./key
import ./pupils
import ./puzzles { Puzzle }
import ./report
import ./rivals
import ./sheet

// Makes puzzles in which pupils guess the rule that sorted some gems.
type Command =
  | sheet(number: puzzles.Number, Options)   // draw the pupils' page, as SVG
  | key(number: puzzles.Number, Options)     // draw the teacher's key, as SVG
  | rivals(number: puzzles.Number, Options)  // list each competing rule, and what knocks it out
  // mark a class, from lines of NAME; TICKS; RULE
  | mark(number: puzzles.Number, file: cli.FileOrDash, Options)

data Options {
  level: puzzles.Level = :medium,  // whether the rule uses one, two or three features
  out: cli.File?,  // save to this file, and don't print
  add: List<Text>,  // add up to three examples, each as "small round, no facets, 1 fleck"
}

Command is cli.Cli
Options is cli.Cli { level as "-l --level", out as "-o --out", add as "--add GEM" }

data CantAdd { description: Text, reason: Text }

pub fn main() -> u8 {
  command = cli.read<Command>("gemsort") catch e { return cli.report(e) }
  run(command) catch e {
    return match e {
      CantAdd(gem) => complain(2, ["can't add \"{gem.description}\": {gem.reason}"])
      class_guard.WouldReplaceClass(_) =>
        cli.report(cli.invalid("gemsort", "--out would replace a class file"))
      io.Error(reason) => complain(1, ["{reason}"])
      pupils.BadClass(bad) => complain(1, bad.messages)
    }
  }

  0
}

fn complain(exit_code: u8, messages: [Text]) -> u8 {
  for message in messages { io.print_error("gemsort: {message}") }
  exit_code
}

fn run(command: Command) {
  match command {
    :sheet(number, options) => deliver(sheet.svg(make_puzzle(number, options)), options.out)
    :key(number, options) => deliver(key.svg(make_puzzle(number, options)), options.out)
    :rivals(number, options) => deliver(rivals.listing(make_puzzle(number, options)), options.out)
    :mark(number, file, options) => mark_class(number, file, options)
  }
}

fn make_puzzle(number: puzzles.Number, options: Options) -> Puzzle {
  var puzzle = Puzzle(number, options.level)
  for description in options.add {
    gem = Gem.from_description(description) else fail CantAdd {
      description,
      reason: `write it like "small round, no facets, 1 fleck" or "large square, star facets, 0 flecks"`,
    }

    puzzle.add(gem) catch e { fail CantAdd { description, reason: e.reason } }
  }

  puzzle
}

fn mark_class(number: puzzles.Number, file: cli.FileOrDash, options: Options) {
  class_guard.check(file, options.out)
  puzzle = make_puzzle(number, options)
  class = pupils.parse_class(io.reader_or_stdin(file.path()).read_all())
  text = report.text(class, puzzle)

  // A class file may have been saved in the meantime, as by a `tee` that feeds this command.
  class_guard.check(file, options.out)
  deliver(text, options.out)
}

fn deliver(text: Str, out: cli.File?) { io.save_or_print(out?.path(), add => add(text)) }
