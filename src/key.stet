// The teacher's page: the rule, the answers, and why the likeliest other guesses are wrong.
import ./evidence { Example }
import ./gems { Feature }
import ./guesses { WrongGuess }
import ./paper { Page, Style, card_gap, card_width, left, line_height, right }
import ./puzzles { Puzzle }
import ./rules

const guess_height = 122

// How many bold characters fit on a line, even in a fallback font as wide as DejaVu Sans. Only a
// rule can need more than one line, so the remarks below it aren't wrapped.
const rule_line_length = 90
const guess_line_length = 72

pub fn svg(puzzle: Puzzle) -> Text {
  var page = Page("Teacher’s Key", puzzle)
  rule_end = draw_rule(edit page, puzzle, 82)
  answers_end = draw_answers(edit page, puzzle, rule_end + 30)

  page.write(:heading, left, answers_end + 30, "The likeliest wrong guesses")
  var end = answers_end + 34
  for guess in puzzle.wrong_guesses {
    draw_guess(edit page, puzzle, guess, end + 8)
    end += 8 + guess_height
  }

  page.svg(end)
}

// This and the next function return the y at which their section ends.
fn draw_rule(edit page: Page, puzzle: Puzzle, top: Int) -> Int {
  rival_count = rules.repertoire().size - 1
  rule_lines = wrap("A gem is accepted if {puzzle.rule.wording()}.", rule_line_length)
  var remarks: List<Text> = [
    "Any other gem is rejected. In a rule, “or” means one or more of its parts.",
  ]
  remarks += Feature.all.filter_map(feature => describe_pairs(puzzle, feature))
  remarks.push(
    "The {puzzle.examples.size} examples knock out all {rival_count.with_commas()} competing rules."
  )

  height = (rule_lines.size + remarks.size) * line_height + 22
  page.box(:neutral, left, top, right - left, height)
  write_in_box(edit page, rule_lines, remarks, top)
  top + height
}

fn draw_answers(edit page: Page, puzzle: Puzzle, top: Int) -> Int {
  page.write(:heading, left, top, "The five new gems")
  (cards_top, height) = (top + 12, 138)
  for at, gem in puzzle.tests {
    is_accepted = puzzle.rule.accepts(gem)
    center = page.test_card(at, gem, paper.side_tint(is_accepted), cards_top, height)
    page.write(:label, center, cards_top + 126, paper.side_name(is_accepted))
  }

  cards_top + height
}

fn draw_guess(edit page: Page, puzzle: Puzzle, guess: WrongGuess, top: Int) {
  rule_lines = wrap("“Accepted if {guess.rule.wording()}.”", guess_line_length)
  page.box(:neutral, left, top, right - left - card_gap - card_width, guess_height)
  write_in_box(edit page, rule_lines, refutation(puzzle, guess), top)

  Example { gem, is_accepted } = guess.counterexample
  caption = "{puzzle.label(gem)}: {paper.side_name(is_accepted)}"
  page.box(paper.side_tint(is_accepted), right - card_width, top, card_width, guess_height)
  page.gem(gem, right - card_width / 2, top + 54, caption)
}

// Returns none if no pair differs in this feature.
fn describe_pairs(puzzle: Puzzle, feature: Feature) -> Text? {
  pairs = evidence.pairs(puzzle.examples).filter(pair => pair.feature == feature)
  if pairs.is_empty() { return none }
  names = pairs.first_items(3)
    .map(pair => "{puzzle.label(pair.accepted)} with {puzzle.label(pair.rejected)}")
  "A change of {feature} alone can move a gem: compare {names.join(", or ")}."
}

fn refutation(puzzle: Puzzle, guess: WrongGuess) -> List<Text> {
  total = puzzle.examples.size
  label = puzzle.label(guess.counterexample.gem)
  var missed = List<Text>()
  for at, gem in puzzle.tests {
    if guess.rule.accepts(gem) != puzzle.rule.accepts(gem) { missed.push(puzzles.test_label(at)) }
  }

  [
    "This fits {total - guess.misses} of the {total} examples.",
    if guess.counterexample.is_accepted {
      "But it would reject {label}, which is accepted."
    } else {
      "But it would accept {label}, which is rejected."
    },
    "A pupil who believes it will be wrong about {missed.join(", ")}.",
  ]
}

fn write_in_box(edit page: Page, rule_lines: [Text], remarks: [Text], box_top: Int) {
  for at, words in rule_lines + remarks {
    style: Style = if at < rule_lines.size { :strong } else { :body }
    page.write(style, left + 16, box_top + 25 + at * line_height, words)
  }
}

// SVG doesn't wrap text. `width` counts characters.
fn wrap(paragraph: Str, width: Int) -> List<Text> {
  var lines = List<Text>()
  for word in paragraph.words() {
    if lines.last() is some(line) and line.char_count() + 1 + word.char_count() <= width {
      lines[lines.size - 1].add(" {word}")
    } else {
      lines.push(word)
    }
  }

  lines
}
