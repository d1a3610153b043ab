fn messages_for(file: [u8]) -> List<Text> {
  _ = parse_class(file) catch e { return e.messages }
  []
}

test "blank lines, spaces, a byte order mark and Windows line ends are ignored" {
  file = "\u{feff} Zoë  B ;\tra-AR ;Small\r\n \u{a0}\r\n\nSam;-----; \r\nsam\u{a0}; AAAAA"
  expect parse_class(file) == [
    Pupil {
      name: "Zoë  B",
      ticks: [:rejected, :accepted, :blank, :accepted, :rejected],
      rule: :just(:small),
    },
    Pupil { name: "Sam", ticks: List.filled(5, Tick.blank), rule: none },
    Pupil { name: "sam", ticks: List.filled(5, Tick.accepted), rule: none },
  ]
}

test "spaces around a rule don't count toward its length" {
  rule = "not ".repeat(124) + "star"
  expect parse_class("Sam; AAAAA;  {rule}  \r\n").size == 1
}

test "ticks are exactly five of A, R and -" {
  expect parse_ticks(each("", "RARA", "RARARA", "RAXAR", "RA AR", "R A R A R", "RA–AR")) is none
}

test "a file without pupils is refused" {
  expect messages_for(each("", "\u{feff}", "\r\n \n"))
    == ["there are no pupils: write NAME; TICKS; RULE for each"]
}

test "every bad line is named, counting blank ones, with what to correct in each field" {
  text = """
    Ann; RARAR; small
    Bo; RARA

    Bo; RARAR
    ; RARAR
    Cy
    Di; RARAR; small; step
    Ann; yes; shiny
    Ed; RARAR
    Zo
    """
  expect messages_for(concat([text, [0xeb], "; RARAR\nEd; RARAR"])) == [
    `line 2: write five ticks, each A, R or -, for "RARA"`,
    `line 4: change the name "Bo", which an earlier pupil has`,
    `line 5: give the pupil a name`,
    `line 6: write "NAME; TICKS; RULE", with just those semicolons`,
    `line 7: write "NAME; TICKS; RULE", with just those semicolons`,
    `line 8: change the name "Ann", which an earlier pupil has; `
      + `write five ticks, each A, R or -, for "yes"; replace the unknown word "shiny"`,
    `line 10: save the file as UTF-8`,
    `line 11: change the name "Ed", which an earlier pupil has`,
  ]
}
