// Reads a class's answers, from a file with a line `NAME; TICKS; RULE` for each pupil.
import unicode
import ./formulas { Formula }

pub type Tick = accepted | rejected | blank
pub type Ticks = List<Tick> where it.size == 5

pub data Pupil { name: Text, ticks: Ticks, rule: Formula? }

pub data BadClass { messages: List<Text> }

type BadLine { corrections: List<Text> }

pub fn parse_class(file: [u8]) -> List<Pupil> {
  claim if succeeds { result.all_distinct(pupil => name_key(pupil.name)) }

  var pupils = List<Pupil>(), names = Set<Text>(), messages = List<Text>()
  for at, line in file.split('\n').list() {
    invariant every pupil in pupils { names.has(name_key(pupil.name)) }

    pupil = parse_line(line, edit names) catch e {
      messages.push("line {at + 1}: {e.corrections.join("; ")}")
      continue
    }

    pupils.push(pupil else continue)
  }

  if not messages.is_empty() { fail BadClass { messages } }
  if pupils.is_empty() {
    fail BadClass { messages: ["there are no pupils: write NAME; TICKS; RULE for each"] }
  }

  pupils
}

pub type LineKind = blank | pupil | other

// A line with a name and five ticks is meant as a pupil's. It may still be bad, and needn't even be
// UTF-8.
pub fn line_kind(line: [u8]) -> LineKind {
  fields = split_fields(line.utf8_lossy()) else return :blank
  [name, ticks, ..] = fields else return :other
  if name.is_empty() or parse_ticks(ticks) is none { :other } else { :pupil }
}

// Returns none for a blank line. `names` has the key of each name so far, even a bad line's, so
// that one run finds every repeat.
fn parse_line(line: [u8], edit names: Set<Text>) -> Pupil? {
  claim every key in old names { names.has(key) }
  claim if succeeds and result is some(pupil) {
    names.has(name_key(pupil.name)) and not (old names).has(name_key(pupil.name))
  }

  text = line.utf8() else fail BadLine { corrections: ["save the file as UTF-8"] }
  fields = try split_fields(text)
  is_repeat = not names.add(name_key(fields[0]))
  parse_pupil(fields, is_repeat)
}

// Each field is checked even if an earlier one is wrong, so that one message covers them all.
fn parse_pupil(fields: [Text], is_repeat: Bool) -> Pupil {
  claim if succeeds { result.name == fields[0] and not is_repeat }

  name = fields[0]
  var corrections = name_corrections(name, is_repeat)
  if fields.size is 2..=3 {
    ticks = read_ticks(fields[1], edit corrections)
    rule = read_rule(fields.get(2), edit corrections)
    if corrections.is_empty() and ticks is some(five) { return Pupil { name, ticks: five, rule } }
  } else {
    corrections.push("write \"NAME; TICKS; RULE\", with just those semicolons")
  }

  fail BadLine { corrections }
}

fn name_corrections(name: Str, is_repeat: Bool) -> List<Text> {
  if name.is_empty() { return ["give the pupil a name"] }
  if is_repeat {
    return ["change the name \"{name}\", which an earlier pupil has"]
  }

  []
}

fn read_ticks(field: Str, edit corrections: List<Text>) -> Ticks? {
  ticks = parse_ticks(field)
  if ticks is none {
    corrections.push("write five ticks, each A, R or -, for \"{field}\"")
  }

  ticks
}

// Returns none if the rule is left off or mistyped.
fn read_rule(field: Str?, edit corrections: List<Text>) -> Formula? {
  written = try field
  if written.is_empty() { return none }
  formulas.parse(written) catch e {
    corrections.extend(e.corrections)
    return none
  }
}

// Two names are the same if their keys are. Unicode's no-break space comes in three widths.
fn name_key(name: Str) -> Text {
  var key = ""
  for letter in name.chars {
    if letter is not ' ' | '\t' | '\u{a0}' | '\u{2007}' | '\u{202f}' {
      key.push_char(letter)
    } else if not key.ends_with(" ") {
      key.push(' ')
    }
  }

  key
}

// Returns none for a blank line. Joining files can leave any number of byte order marks at the
// start of any line.
fn split_fields(line: Str) -> List<Text>? {
  var rest = line
  while rest.strip_prefix("\u{feff}") is some(after) { rest = after }
  fields = rest.split(';').map(field => copy unicode.trim(field))
  if fields == [""] { none } else { fields }
}

fn parse_ticks(text: Str) -> Ticks? {
  var ticks = List<Tick>()
  for letter in text.bytes {
    ticks.push(match letter {
      'A' | 'a' => :accepted
      'R' | 'r' => :rejected
      '-' => :blank
      else => return none
    })
  }

  Ticks.of(ticks)
}
