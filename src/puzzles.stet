// Puts a whole puzzle together from its number and level, and adds a teacher's own examples.
import random { Rng }
import ./conditions { Condition }
import ./evidence { Example }
import ./gems { Gem }
import ./guesses { WrongGuess }
import ./quiz
import ./rules { Rule }

pub table Level | feature_count: Int {
  easy          | 1
  medium        | 2
  hard          | 3
}

pub type Number = Int where it >= 0, "can't be negative"

// Each side needs enough gems for its examples and its test gems.
const min_gems_per_side = 12

const max_added = 3

pub type Puzzle {
  pub readonly number: Number,
  pub readonly level: Level,
  pub readonly rule: Rule,
  pub readonly examples: List<Example>,
  pub readonly tests: List<Gem>,
  pub readonly wrong_guesses: List<WrongGuess>,
  added: List<Gem> = [],
}
  claim is_fair_to_hide(@rule, @level)
  claim every example in @examples { example.is_accepted == @rule.accepts(example.gem) }
  claim every rival in rules.repertoire() {
    if evidence.fits(rival, @examples) { rival == @rule }
  }
  claim @examples.all_distinct(example => example.gem)
  claim @examples.count(example => example.is_accepted) >= 5
  claim @examples.count(example => not example.is_accepted) >= 5
  claim every gem: Gem { evidence.shows_values_of(@examples, gem) }
  claim every condition in @rule.conditions() { evidence.has_pair(@examples, condition.feature) }
  claim every gem in @added { @examples.any(example => example.gem == gem) }
  claim quiz.are_five_new_gems(@tests, @examples)
  claim quiz.are_balanced(@tests, @rule)
  claim @wrong_guesses.size == 5
  claim every guess in @wrong_guesses { quiz.is_caught(guess.rule, @tests, @rule) }
  claim every guess in @wrong_guesses {
    rules.repertoire().has(guess.rule) and guesses.is_refuted(guess, @examples)
  }

pub spec fn is_fair_to_hide(rule: Rule, level: Level) -> Bool {
  accepted = gems.all_gems().count(gem => rule.accepts(gem))
  rules.repertoire().has(rule)
    and rule.conditions().size == level.feature_count
    and rule.conditions().all(condition => not is_odd(condition))
    and 12 <= accepted <= gems.all_gems().size - 12
}

// These are named, and not found by their `oddness`, so that a slip in that column is caught too.
spec fn is_odd(condition: Condition) -> Bool {
  condition is :round_or_square | :round_or_triangle | :teardrop_or_square | :pointed_top
    or condition is :not_one_fleck | :not_two_flecks | :not_three_flecks
    or condition is :odd_flecks | :even_flecks | :middle_flecks | :extreme_flecks
}

// A pupil whose rule explains every example never loses a mark, and is never told that it's wrong.
pub proof fn good_reasoning_is_never_punished(puzzle: Puzzle, belief: Rule) {
  require rules.mentions_no_feature_twice(belief), evidence.fits(belief, puzzle.examples)
  claim every gem in puzzle.tests { belief.accepts(gem) == puzzle.rule.accepts(gem) }
  claim every guess in puzzle.wrong_guesses { guess.rule != belief }

  listed = rules.put_in_order(belief)
  prove rules.repertoire().has(listed)  // So the examples were chosen to rule it out if wrong.
  prove evidence.fits(listed, puzzle.examples)  // Reordering keeps its meaning.

  // So the belief is the hidden rule, at most with its parts reordered.
  prove listed == puzzle.rule
}

pub fn Puzzle.new(number: Number, level: Level) -> Puzzle {
  claim result.number == number and result.level == level and result.added.is_empty()

  var rng = random.stream(number, level.feature_count)
  candidates = hidden_rules(level)
  loop {
    rule = rng.choice(candidates) else panic("every level has rules")
    if attempt(number, level, rule, edit rng) is some(puzzle) { return puzzle }
  }
}

pub data Refusal { reason: Text }

// The test gems and the wrong guesses aren't chosen again, so earlier sheets and marks still hold.
pub fn Puzzle.add(edit self, gem: Gem) {
  claim succeeds
    == ((old @added).size < 3
      and not (old @tests).has(gem)
      and (old @examples).all(example => example.gem != gem))
  claim if succeeds { @added == old @added + [gem] } else { self == old self }

  // The gem goes last in the tray where the rule puts it.
  claim if succeeds {
    @side(@rule.accepts(gem)) == (old self).side(@rule.accepts(gem)) + [gem]
      and @side(not @rule.accepts(gem)) == (old self).side(not @rule.accepts(gem))
  }

  claim every older in old @examples { @label(older.gem) == (old self).label(older.gem) }
  claim every at, guess in old @wrong_guesses { @wrong_guesses[at].rule == guess.rule }

  // No score changes, since Mark.new's claims tie a score to the ticks and these two.
  claim @rule == old @rule and @tests == old @tests

  if @added.size >= max_added {
    fail Refusal { reason: "at most {max_added} gems can be added" }
  }

  if @tests.find(gem) is some(at) {
    fail Refusal { reason: "it's {test_label(at)}, which pupils have to sort for themselves" }
  }

  if @added.has(gem) { fail Refusal { reason: "it's given twice" } }
  if @examples.any(example => example.gem == gem) {
    fail Refusal { reason: "it's already example {@label(gem)}" }
  }

  example = Example { gem, is_accepted: @rule.accepts(gem) }
  @wrong_guesses = @wrong_guesses.map(guess => guess.counting(example))
  @examples.push(example)
  @added.push(gem)
}

pub fn Puzzle.name(self) -> Text {
  name = "Puzzle {@number}, {@level.name}"
  if @added.is_empty() { name } else { "{name} +{@added.size}" }
}

pub fn Puzzle.side(self, is_accepted: Bool) -> List<Gem> {
  // A tray has every example that the rule puts there, and no other gem.
  claim every gem: Gem {
    result.has(gem)
      == (@rule.accepts(gem) == is_accepted and @examples.any(example => example.gem == gem))
  }

  @examples.filter(example => example.is_accepted == is_accepted).map(example => example.gem)
}

// The examples in the order of their labels: A1, A2 and so on, and then from R1.
pub fn Puzzle.in_sheet_order(self) -> List<Example> {
  @examples.sorted_by(example => not example.is_accepted)
}

// Names an example by its side and its place there, as in A1 or R3.
pub fn Puzzle.label(self, gem: Gem) -> Text {
  is_accepted = @rule.accepts(gem)
  place = @side(is_accepted).find(gem) else panic("only examples have labels")
  if is_accepted { "A{place + 1}" } else { "R{place + 1}" }
}

// Names a test gem by its place in a puzzle's `tests`.
pub fn test_label(at: Size) -> Text { "Gem {at + 1}" }

// Any rule in the repertoire can be a rival, but only plain ones are hidden.
fn hidden_rules(level: Level) -> List<Rule> {
  claim every rule in result { is_fair_to_hide(rule, level) }

  all_gems = gems.all_gems()
  rules.repertoire().filter(rule => {
    if rule.conditions().size != level.feature_count or not is_plain(rule) { return false }
    accepted = all_gems.count(gem => rule.accepts(gem))
    min(accepted, all_gems.size - accepted) >= min_gems_per_side
  })
}

fn is_plain(rule: Rule) -> Bool {
  claim if result { rule.conditions().all(condition => not is_odd(condition)) }

  rule.oddness() <= 2 and rule.conditions().all(condition => condition.oddness <= 1)
}

fn attempt(number: Number, level: Level, rule: Rule, edit rng: Rng) -> Puzzle? {
  proved require is_fair_to_hide(rule, level)

  repertoire = rules.repertoire()
  var examples = evidence.choose_examples(rule, repertoire, edit rng)
  rng.shuffle(edit examples)  // Finding the pairs is the pupils' job.

  proof guesses.enough_rules_are_wrong(rule, repertoire, examples)
  wrong_guesses = guesses.likeliest(repertoire, examples)
  tests = try quiz.choose_tests(rule, examples, wrong_guesses.map(guess => guess.rule), edit rng)
  Puzzle { number, level, rule, examples, tests, wrong_guesses }
}
