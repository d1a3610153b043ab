import cli
import io
import ./key
import ./pupils
import ./puzzles { Puzzle }
import ./report
import ./rivals
import ./sheet

// Makes puzzles in which pupils guess the rule that sorted some gems.
type Command =
  | sheet(number: puzzles.Number, Options)   // draw the pupils' page, as SVG
  | key(number: puzzles.Number, Options)     // draw the teacher's key, as SVG
  | rivals(number: puzzles.Number, Options)  // list each competing rule, and what knocks it out
  // mark a class, from lines of NAME; TICKS; RULE
  | mark(number: puzzles.Number, file: cli.FileOrDash, Options)

data Options {
  level: puzzles.Level = :medium,  // whether the rule uses one, two or three features
  out: cli.File?,                  // save to this file, and don't print
}

Command is cli.Cli
Options is cli.Cli { level as "-l --level", out as "-o --out" }

fn main() -> u8 {
  command = cli.read<Command>("gemsort") catch e { return cli.report(e) }
  match command {
    :sheet(number, options) => deliver(sheet.svg(Puzzle(number, options.level)), options.out)
    :key(number, options) => deliver(key.svg(Puzzle(number, options.level)), options.out)
    :rivals(number, options) => deliver(rivals.listing(Puzzle(number, options.level)), options.out)
    :mark(number, file, options) => mark_class(number, file, options) catch e {
      match e {
        io.Error(reason) => io.print_error("gemsort: {reason}")
        pupils.BadClass(bad) => for message in bad.messages { io.print_error("gemsort: {message}") }
      }

      1
    }
  }
}

fn mark_class(number: puzzles.Number, file: cli.FileOrDash, options: Options) -> u8 {
  if would_replace(file, options.out) {
    return cli.report(cli.invalid("gemsort", "--out would replace the class file"))
  }

  class = pupils.parse_class(io.reader_or_stdin(file.path()).read_all())
  deliver(report.text(class, Puzzle(number, options.level)), options.out)
}

fn would_replace(file: cli.FileOrDash, out: cli.File?) -> Bool {
  input = file.file() else return false
  output = out else return false
  io.is_same_file(input.path(), output.path())
}

fn deliver(text: Str, out: cli.File?) -> u8 {
  io.save_or_print(out?.path(), add => add(text)) catch e { return io.report(1, "gemsort: {e}") }
  0
}
