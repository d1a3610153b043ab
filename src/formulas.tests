import ./rules

fn expect_meaning(text: Str, meaning: fn(Gem) -> Bool) {
  formula = parse(text)
  expect gems.all_gems().all(gem => formula.accepts(gem) == meaning(gem))
}

fn corrections_for(text: Str) -> Text {
  _ = parse(text) catch e { return e.corrections.join("; ") }
  ""
}

test "every rule that a key or `rivals` can print reads back with the same meaning" {
  set_time_limit(120s)
  for rule in rules.repertoire() { expect_meaning(rule.wording(), gem => rule.accepts(gem)) }
}

test "the short names mean what they say, and their counts are exact" {
  for outline in gems.Outline.all { expect_meaning(outline.name, gem => gem.outline == outline) }
  for size in gems.GemSize.all { expect_meaning(size.name, gem => gem.size == size) }
  expect_meaning("star", gem => gem.facets is :star)
  expect_meaning("step", gem => gem.facets is :step)
  expect_meaning("star facets", gem => gem.facets is :star)
  expect_meaning("step facets", gem => gem.facets is :step)
  expect_meaning("facets", gem => gem.facets is not :smooth)
  expect_meaning("no facets", gem => gem.facets is :smooth)
  expect_meaning("flecks", gem => gem.flecks > 0)
  expect_meaning("no flecks", gem => gem.flecks == 0)
  for count, name in ["0 flecks", "1 fleck", "2 flecks", "3 flecks"] {
    expect_meaning(name, gem => gem.flecks == count)
  }
}

test "no phrase is the start of a later one" {
  for at, phrase in phrases {
    expect phrases[at..].count(other => other.words.first_items(phrase.words.size) == phrase.words)
      == 1
  }
}

test "“not” covers just the next condition, bracket or “not”" {
  expect parse("not small and star") == :both(:opposite(:just(:small)), :just(:star))
  expect parse("not (small or star)") == :opposite(:either(:just(:small), :just(:star)))
  expect parse("not star facets") == :opposite(:just(:star))
  expect parse("not not it is not round") == :opposite(:opposite(:just(:not_round)))
}

// Every way to type a condition.
const spellings: List<(Text, Condition)> =
  short_names + Condition.all.map(condition => ("it {condition.wording}", condition))

fn asks_for_brackets(text: Str) -> Bool { corrections_for(text).starts_with("add brackets") }

test "a “not” that could reach across “or” needs brackets, wherever it stands" {
  (before, after) =
    each(("", ""), ("NOT ", "."), ("(small) or ", " or star"), ("small and not (", ")"))
  for (first, a) in spellings {
    for (second, b) in spellings {
      if a.feature != b.feature { continue }
      expect asks_for_brackets("{before}Not {first} or {second}{after}")
      if first.contains("not") {
        expect asks_for_brackets("{before}{first} OR {second}{after}")
      }
    }
  }
}

test "any other way to join two conditions means what it says" {
  for (first, a) in spellings {
    for (second, b) in spellings {
      (x, y) = (Formula.just(a), Formula.just(b))
      expect parse("(not {first}) or {second}") == :either(:opposite(x), y)
      expect parse("not ({first}) or {second}") == :either(:opposite(x), y)
      expect parse("not {first} or ({second})") == :either(:opposite(x), y)
      expect parse("not {first} or not {second}") == :either(:opposite(x), :opposite(y))
      expect parse("not {first} and {second}") == :both(:opposite(x), y)
      if a.feature != b.feature {
        expect parse("not {first} or {second}") == :either(:opposite(x), y)
      }

      if a.feature != b.feature or not first.contains("not") {
        expect parse("{first} or {second}") == :either(x, y)
        expect parse("not ({first} or {second})") == :opposite(:either(x, y))
      }
    }
  }
}

test "the request for brackets quotes the unclear words, and shows both ways" {
  how = `as in "not (square or triangle)" or "(not square) or triangle"`
  expect corrections_for("small and (not star or step facets)")
    == `add brackets to "not star or step facets", ` + how
  expect corrections_for("it is not a square or triangle or small")
    == `add brackets to "it is not a square or triangle", ` + how
}

test "only the condition just after the “or” counts, and “no” isn't “not”" {
  expect parse("not square or small or triangle") == parse("(not square) or small or triangle")
  expect parse("not small or square or triangle") == parse("(not small) or square or triangle")
  expect parse("no facets or flecks") == parse("(no facets) or flecks")
}

test "an “or” inside a condition doesn't join two parts" {
  expect parse("not it has 1 or 3 flecks and small")
    == :both(:opposite(:just(:odd_flecks)), :just(:small))
  expect parse("it is round or square") == :either(:just(:round), :just(:square))
}

test "a rule that's bracketed as the sheet asks can be marked" (parts: [Condition; 3]) {
  if Set.of(parts.map(part => part.feature)).size < 3 { return }
  (a, b, c) = ("it {parts[0].wording}", "it {parts[1].wording}", "it {parts[2].wording}")
  for (inner, outer, rule) in [
    ("or", "and", rules.Rule.and_either(parts[0], parts[1], parts[2])),
    ("and", "or", rules.Rule.or_both(parts[0], parts[1], parts[2])),
  ] {
    for written in ["{a} {outer} ({b} {inner} {c})", "({b} {inner} {c}) {outer} {a}"] {
      formula = parse(written)
      expect gems.all_gems().all(gem => formula.accepts(gem) == rule.accepts(gem))
    }
  }
}

test "case and spacing don't matter" {
  expect parse("NOT(It\thas 0 ,2  OR\u{a0}3 flecks)and( Star )")
    == :both(:opposite(:just(:not_one_fleck)), :just(:star))
}

test "a rule may end with one full stop, after a condition or a bracket" {
  rule = each("small", "not star facets", "(small or it has 1 or 3 flecks)")
  expect parse(rule + each(".", " .", ". ")) == parse(rule)
}

test corrections_for {
  "small or step and large"        => `add brackets to mix "and" with "or"`
  "(small and step or large)"      => `add brackets to mix "and" with "or"`
  "2 flecks and large or not step" => `add brackets to mix "and" with "or"`
  "(small or step"                 => `match each "(" with a closing bracket`
  "small) or (step"                => `match each ")" with an opening bracket`
  "small and not"                  => "add a condition at the end of the rule"
  "small facets"                   => `remove "facets", or put "and" or "or" before it`
  "no star facets"                 => `write a whole condition at the start of "no star facets"`
  "small or 1 flecks"              => `write a whole condition at the start of "1 flecks"`
  "1 or 3 flecks"                  => `write a whole condition at the start of "1 or 3 flecks"`
  "()"                             => `write a whole condition at the start of ")"`
  "notsmall"                       => `replace the unknown word "notsmall"`
  "small.."                        => `replace the unknown word "small."`
  "(small.)"                       => `replace the unknown word "small."`
  "small. or step"                 => `replace the unknown word "small."`
  "small or."                      => "add a condition at the end of the rule"
  "."                              => "add a condition at the end of the rule"
}

test "every unknown word is quoted once, as it was typed, even after another mistake" {
  expect corrections_for("small small or Shiny and (rosé or Shiny)")
    == `replace the unknown word "Shiny"; replace the unknown word "rosé"`
}

test "a rule has up to 500 characters, however deep it is" {
  deepest = "(".repeat(248) + "star" + ")".repeat(248)
  expect parse(deepest) == :just(:star)
  expect_meaning("not ".repeat(124) + "star", gem => gem.facets is :star)
  expect parse("not" + "\u{a0}".repeat(493) + "star") == :opposite(:just(:star))
  expect corrections_for(deepest.replace("star", "small")) == "shorten the rule to 500 characters"
  expect corrections_for("(".repeat(500)) == "add a condition at the end of the rule"
}

test "a full stop counts toward the 500 characters" {
  expect parse("star".pad_end(499) + ".") == :just(:star)
  expect corrections_for("star".pad_end(500) + ".") == "shorten the rule to 500 characters"
}

fn written_out(formula: Formula) -> Text {
  match formula {
    :just(condition) => "it {condition.wording}"
    :opposite(a) => "not {written_out(a)}"
    :both(a, b) => "({written_out(a)} and {written_out(b)})"
    :either(a, b) => "(({written_out(a)}) or {written_out(b)})"
  }
}

test "any formula that's short enough reads back" (formula: Formula) {
  text = written_out(formula)
  if text.size <= 500 { expect parse(text) == formula }
}
