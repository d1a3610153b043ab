fn messages_for(file: [u8]) -> List<Text> {
  _ = parse_class(file) catch e { return e.messages }
  []
}

test "blank lines, spaces, a byte order mark and Windows line ends are ignored" {
  file = "\u{feff} Zoë  B ;\tra-AR ;Small\r\n \u{a0}\r\n\nSam;-----; \r\nsam\u{a0}; AAAAA"
  expect parse_class(file) == [
    Pupil {
      name: "Zoë  B",
      ticks: [:rejected, :accepted, :blank, :accepted, :rejected],
      rule: :just(:small),
    },
    Pupil { name: "Sam", ticks: List.filled(5, Tick.blank), rule: none },
    Pupil { name: "sam", ticks: List.filled(5, Tick.accepted), rule: none },
  ]
}

table Space | text: Str {
  plain     | " "
  tab       | "\t"
  no_break  | "\u{a0}"
  figure    | "\u{2007}"
  narrow    | "\u{202f}"
}

table Person      | first: Str   | last: Str {
  desk            | "Desk"       | "1"
  lower_case      | "desk"       | "1"
  split_elsewhere | "Des"        | "k1"
  comma           | "Desk,"      | "1"
  joined_accent   | "Zo\u{e9}"   | "Lee"
  separate_accent | "Zoe\u{301}" | "Lee"
}

type Gap = List<Space> where it.size > 0
type MarkCount = Int where 0 <= it <= 3
data Entry { byte_order_marks: MarkCount, person: Person, gap: Gap }

fn Entry.name(self) -> Text {
  "{@person.first}{@gap.map(space => space.text).join("")}{@person.last}"
}

test "a line is a repeat just when its pupil was listed before" (entries: List<Entry>) {
  var file = "", repeats = List<Text>()
  for at, entry in entries {
    start = "\u{feff}".repeat(entry.byte_order_marks)
    file.add("{start}{entry.name()}; RARAR\n{start}\r\n")
    if entries[..at].any(earlier => earlier.person == entry.person) {
      repeats.push(
        "line {2 * at + 1}: change the name \"{entry.name()}\", which an earlier pupil has"
      )
    }
  }

  if not repeats.is_empty() {
    expect messages_for(file) == repeats
  } else if not entries.is_empty() {
    expect parse_class(file).map(pupil => copy pupil.name) == entries.map(entry => entry.name())
  }
}

test "other kinds of space in a name are compared as typed" {
  expect parse_class("Desk 1; RARAR\nDesk\u{2003}1; RARAR\nDesk\u{3000}1; RARAR").size == 3
}

test "spaces around a rule don't count toward its length" {
  rule = "not ".repeat(124) + "star"
  expect parse_class("Sam; AAAAA;  {rule}  \r\n").size == 1
}

test "ticks are exactly five of A, R and -" {
  expect parse_ticks(each("", "RARA", "RARARA", "RAXAR", "RA AR", "R A R A R", "RA–AR")) is none
}

test "a file without pupils is refused" {
  expect messages_for(each("", "\u{feff}", "\r\n \n"))
    == ["there are no pupils: write NAME; TICKS; RULE for each"]
}

test "every bad line is named, counting blank ones, with what to correct in each field" {
  text = """
    Ann; RARAR; small
    Bo; RARA

    Bo; RARAR
    ; RARAR
    Cy
    Di; RARAR; small; step
    Ann; yes; shiny
    Ed; RARAR
    Zo
    """
  expect messages_for(concat([text, [0xeb], "; RARAR\nEd; RARAR"])) == [
    `line 2: write five ticks, each A, R or -, for "RARA"`,
    `line 4: change the name "Bo", which an earlier pupil has`,
    `line 5: give the pupil a name`,
    `line 6: write "NAME; TICKS; RULE", with just those semicolons`,
    `line 7: write "NAME; TICKS; RULE", with just those semicolons`,
    `line 8: change the name "Ann", which an earlier pupil has; `
      + `write five ticks, each A, R or -, for "yes"; replace the unknown word "shiny"`,
    `line 10: save the file as UTF-8`,
    `line 11: change the name "Ed", which an earlier pupil has`,
  ]
}
