// Rules as pupils write them. Unlike those in the repertoire, they can join any conditions.
import unicode
import ./conditions { Condition }
import ./gems { Gem }

pub type Formula =
  | just(Condition)
  | opposite(Formula)
  | both(Formula, Formula)
  | either(Formula, Formula)

pub fn Formula.accepts(self, gem: Gem) -> Bool {
  match self {
    :just(condition) => condition.holds(gem)
    :opposite(a) => not a.accepts(gem)
    :both(a, b) => a.accepts(gem) and b.accepts(gem)
    :either(a, b) => a.accepts(gem) or b.accepts(gem)
  }
}

// Each correction tells the teacher one thing to change.
pub data Mistyped { corrections: List<Text> }

// This also limits how deep a formula can be.
const max_characters = 500

const short_names: List<(Text, Condition)> = [
  ("round", :round),
  ("teardrop", :teardrop),
  ("square", :square),
  ("triangle", :triangle),
  ("small", :small),
  ("large", :large),
  ("star facets", :star),
  ("star", :star),
  ("step facets", :step),
  ("step", :step),
  ("facets", :faceted),
  ("no facets", :no_facets),
  ("flecks", :flecked),
  ("no flecks", :no_flecks),
  ("0 flecks", :no_flecks),
  ("1 fleck", :one_fleck),
  ("2 flecks", :two_flecks),
  ("3 flecks", :three_flecks),
]

data Phrase { words: List<Text>, condition: Condition }

// The first phrase that matches is taken, so "star facets" has to come before "star".
const phrases: List<Phrase> = short_names.map(((name, condition)) => Phrase(name, condition))
  + Condition.all.map(condition => Phrase("it {condition.wording}", condition))

const known_words: Set<Text> =
  Set.of(phrases.flat_map(phrase => copy phrase.words) + split_words("and or not ( )"))

fn Phrase.new(text: Str, condition: Condition) -> Phrase {
  Phrase { words: split_words(text), condition }
}

pub fn parse(text: Str) -> Formula {
  typed = split_words(unicode.trim(text).trim_suffix("."))
  unknown = Set.of(typed.filter(word => not known_words.has(word.lower_ascii())))
  var corrections = unknown.map(word => "replace the unknown word \"{word}\"")
  if text.char_count() > max_characters {
    corrections.push("shorten the rule to {max_characters} characters")
  }

  if not corrections.is_empty() { fail Mistyped { corrections } }

  var parser = Parser { words: typed.map(word => word.lower_ascii()) }
  formula = parser.read_chain()
  if parser.eat(")") { fail mistyped("match each \")\" with an opening bracket") }
  formula
}

// Brackets and commas count as words, so they need no spaces around them.
fn split_words(text: Str) -> List<Text> {
  spaced = text.replace("(", " ( ").replace(")", " ) ").replace(",", " , ")
  unicode.words(spaced).map(word => copy word)
}

fn mistyped(correction: Str) -> Mistyped { Mistyped { corrections: [correction] } }

type Parser { words: List<Text>, at: Size = 0 }

fn Parser.eat(edit self, word: Str) -> Bool {
  if @words.get(@at) != word { return false }
  @at += 1
  true
}

// Reads parts that are all joined by "and" or all by "or", up to a closing bracket or the end.
fn Parser.read_chain(edit self) -> Formula {
  var formula = @read_part()
  if @words.get(@at) == "and" {
    while @eat("and") { formula = :both(formula, @read_part()) }
  } else {
    while @eat("or") { formula = :either(formula, @read_part()) }
  }

  match @words.get(@at) {
    none | some(")") => formula
    some("and" | "or") => fail mistyped("add brackets to mix \"and\" with \"or\"")
    some(word) => fail mistyped("remove \"{word}\", or put \"and\" or \"or\" before it")
  }
}

fn Parser.read_part(edit self, follows_not: Bool = false) -> Formula {
  if @eat("not") { return :opposite(@read_part(follows_not: true)) }
  if @eat("(") {
    inside = @read_chain()
    if not @eat(")") { fail mistyped("match each \"(\" with a closing bracket") }
    return inside
  }

  // In everyday English, "not square or triangle" may mean neither of them, and so may "it is not a
  // square or triangle".
  phrase = @read_phrase()
  if (follows_not or phrase.words.has("not")) and @alternative_to(phrase) is some(alternative) {
    fail needs_brackets(follows_not, phrase, alternative)
  }

  :just(phrase.condition)
}

fn Parser.read_phrase(edit self) -> read Phrase {
  rest = @words[@at..]
  if rest.is_empty() { fail mistyped("add a condition at the end of the rule") }
  phrase = phrase_starting(rest)
    else fail mistyped("write a whole condition at the start of \"{rest.join(" ")}\"")
  @at += phrase.words.size
  phrase
}

// If the next words are "or" and a phrase about the same feature, returns that phrase.
fn Parser.alternative_to(self, phrase: Phrase) -> read Phrase? {
  if @words.get(@at) != "or" { return none }
  next = try phrase_starting(@words[@at + 1..])
  if next.condition.feature == phrase.condition.feature { next } else { none }
}

fn needs_brackets(follows_not: Bool, first: Phrase, second: Phrase) -> Mistyped {
  pair = "{first.words.join(" ")} or {second.words.join(" ")}"
  unclear = if follows_not { "not {pair}" } else { pair }
  mistyped(
    "add brackets to \"{unclear}\", as in \"not (square or triangle)\" or \"(not square) or triangle\""
  )
}

fn phrase_starting(words: [Text]) -> read Phrase? {
  phrases.first_where(phrase => words.first_items(phrase.words.size) == phrase.words)
}
