// The page that pupils get.
import ./gems { Facets, Gem, GemSize, Outline }
import ./paper { Page, left, line_height, right }
import ./puzzles { Puzzle }

const tray_width = 374
const writing_height = 34

// The examples knock out only the rules in the repertoire, so these lines have to allow no others.
const instructions: List<Text> = [
  "A jeweler sorted these gems by a secret rule. It has one, two or three parts, joined by “and” or “or”.",
  "Each part is about a different feature below, and may allow several of its kinds. “Or” includes “both”.",
  "If you use both “and” and “or”, put brackets around the two parts that go together.",
  "Tip: find two gems, one in each tray, that differ in just one way. That feature must matter.",
]

pub fn svg(puzzle: Puzzle) -> Text {
  var page = Page("Guess the Sorting Rule", puzzle)
  instructions_end = draw_instructions(edit page, 92)
  guide_end = draw_feature_guide(edit page, instructions_end + 12)
  trays_end = draw_trays(edit page, puzzle, guide_end + 16)
  tests_end = draw_tests(edit page, puzzle.tests, trays_end + 32)
  notebook_end = draw_notebook(edit page, tests_end + 32)
  page.svg(notebook_end)
}

// This and the sections below it return the y at which they end.
fn draw_instructions(edit page: Page, top: Int) -> Int {
  for at, words in instructions { page.write(:body, left, top + at * line_height, words) }
  top + instructions.size * line_height
}

fn draw_feature_guide(edit page: Page, top: Int) -> Int {
  groups = [
    ("Outline", Outline.all.map(outline => (Gem(outline, :small, :smooth, 0), "{outline}"))),
    ("Size", GemSize.all.map(size => (Gem(:round, size, :smooth, 0), "{size}"))),
    ("Facets", Facets.all.map(facets => (Gem(:round, :small, facets, 0), facets_caption(facets)))),
    ("Flecks", List.filled_by(4, flecks => (Gem(:round, :small, :smooth, flecks), "{flecks}"))),
  ]

  var x = left
  for (name, samples) in groups {
    start = x
    for (gem, caption) in samples {
      width = if gem.size is :large { 85 } else { 50 }
      page.gem(gem, x + width / 2, top + 51, caption)
      x += width
    }

    page.write(:label, (start + x) / 2, top, name)
    page.line(start, x, top + 6)
    x += 25
  }

  top + 106
}

fn facets_caption(facets: Facets) -> Text {
  if facets is :smooth { "none" } else { facets.name }
}

fn draw_trays(edit page: Page, puzzle: Puzzle, top: Int) -> Int {
  most = max(puzzle.side(true).size, puzzle.side(false).size)
  (columns, row_height) = if most <= 9 { (3, 126) } else { (4, 108) }
  cell_width = (tray_width - 10) / columns
  height = 42 + most.ceil_div(columns) * row_height

  for (is_accepted, x) in [(true, left), (false, right - tray_width)] {
    page.box(paper.side_tint(is_accepted), x, top, tray_width, height)
    page.write(:heading, x + 14, top + 25, paper.side_name(is_accepted))
    for at, gem in puzzle.side(is_accepted) {
      center_x = x + 5 + at % columns * cell_width + cell_width / 2
      center_y = top + 27 + at / columns * row_height + row_height / 2
      page.gem(gem, center_x, center_y, puzzle.label(gem))
    }
  }

  top + height
}

// This isn't given the rule, so it can't give the answers away.
fn draw_tests(edit page: Page, tests: [Gem], top: Int) -> Int {
  page.write(:heading, left, top, "Now sort these five new gems")
  (cards_top, height) = (top + 12, 162)
  for at, gem in tests {
    center = page.test_card(at, gem, :neutral, cards_top, height)
    page.tick_box(center - 40, cards_top + 130, "Accepted")
    page.tick_box(center - 40, cards_top + 150, "Rejected")
  }

  cards_top + height
}

// Fills the rest of the page with room to form and test guesses.
fn draw_notebook(edit page: Page, top: Int) -> Int {
  page.write(:strong, left, top, "Guesses that I tried")
  page.write(:strong, 590, top, "A gem that proves it wrong")
  rows = max((paper.bottom - top) / writing_height - 1, 2)
  for row in 1..=rows {
    page.line(left, 570, top + row * writing_height)
    page.line(590, right, top + row * writing_height)
  }

  last = top + (rows + 1) * writing_height
  page.write(:strong, left, last, "My rule: a gem is accepted if")
  page.line(280, right, last)
  last
}
