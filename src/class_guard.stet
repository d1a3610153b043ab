// Keeps `mark` from saving its report over a class file, which a teacher has typed by hand.
import cli
import io
import ./pupils

pub data WouldReplaceClass {}

pub fn check(input: cli.FileOrDash, out: cli.File?) {
  output = out else return
  if is_input(output.path(), input) or looks_like_class(output.path()) { fail WouldReplaceClass {} }
}

fn is_input(path: Path, input: cli.FileOrDash) -> Bool {
  if input.path() is some(named) { return io.is_same_file(named, path) }

  // One terminal may be both standard input and the output, so only an ordinary file counts.
  // Unlike `io.open_stdin`, this also finds one that's been partly read or is open for writing.
  is_ordinary_file(path) and io.is_same_file("/dev/stdin", path)
}

fn looks_like_class(path: Path) -> Bool {
  // A pipe or a terminal isn't replaced, and reading one could wait forever.
  if not is_ordinary_file(path) { return false }

  var reader = io.reader(path)
  while reader.read_until('\n') is some(line) {
    match pupils.line_kind(line) {
      :blank => continue
      :pupil => return true
      :other => return false
    }
  }

  false
}

fn is_ordinary_file(path: Path) -> Bool { io.stat(path)?.kind == :file }
