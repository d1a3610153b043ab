import cli
import io
import ./key
import ./puzzles { Puzzle }
import ./rivals
import ./sheet

// Makes puzzles in which pupils guess the rule that sorted some gems.
type Command =
  | sheet(number: puzzles.Number, Options)   // draw the pupils' page, as SVG
  | key(number: puzzles.Number, Options)     // draw the teacher's key, as SVG
  | rivals(number: puzzles.Number, Options)  // list each competing rule, and what knocks it out

data Options {
  level: puzzles.Level = :medium,  // whether the rule uses one, two or three features
  out: cli.File?,                  // save to this file, and don't print
}

Command is cli.Cli
Options is cli.Cli { level as "-l --level", out as "-o --out" }

fn main() -> u8 {
  command = cli.read<Command>("gemsort") catch e { return cli.report(e) }
  match command {
    :sheet(number, options) => deliver(sheet.svg(Puzzle(number, options.level)), options.out)
    :key(number, options) => deliver(key.svg(Puzzle(number, options.level)), options.out)
    :rivals(number, options) => deliver(rivals.listing(Puzzle(number, options.level)), options.out)
  }
}

fn deliver(text: Str, out: cli.File?) -> u8 {
  io.save_or_print(out?.path(), add => add(text)) catch e { return io.report(1, "gemsort: {e}") }
  0
}
