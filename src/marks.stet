// Marks one pupil's ticks and written rule.
import ./gems { Gem }
import ./pupils { Pupil, Tick }
import ./puzzles { Puzzle }

// In this module, a test gem is given by its place in the puzzle's `tests`.
pub type Verdict = no_rule | right | refuted(List<Gem>) | misses_test(Size) | misses_other(Gem)

pub data Mark {
  name: Text,
  right_ticks: List<Size>,
  against_own_rule: List<Size>,
  mistakes: List<Gem>,  // Every gem that the written rule sorts wrongly, in the guide's order.
  verdict: Verdict,
}

const test_places: List<Size> = [0, 1, 2, 3, 4]

spec fn says(tick: Tick, is_accepted: Bool) -> Bool {
  (tick is :accepted and is_accepted) or (tick is :rejected and not is_accepted)
}

spec fn sorts_wrongly(pupil: Pupil, gem: Gem, puzzle: Puzzle) -> Bool {
  pupil.rule is some(written) and written.accepts(gem) != puzzle.rule.accepts(gem)
}

pub fn Mark.new(pupil: Pupil, puzzle: Puzzle) -> Mark {
  claim result.name == pupil.name
  claim result.right_ticks.size == range_list(0, 5).count(at => result.right_ticks.has(at))
  claim every at in 0..5 {
    result.right_ticks.has(at) == says(pupil.ticks[at], puzzle.rule.accepts(puzzle.tests[at]))
  }

  // A pupil who has the right rule, and follows it, never loses a mark.
  claim if result.verdict is :right and result.against_own_rule.is_empty() {
    every at in 0..5 { pupil.ticks[at] is :blank or result.right_ticks.has(at) }
  }

  claim every gem: Gem {
    result.mistakes.has(gem) == sorts_wrongly(pupil, gem, puzzle)
  }

  claim (result.verdict is :no_rule) == (pupil.rule is none)
  claim if pupil.rule is some(written) {
    (result.verdict is :right)
      == every gem: Gem { written.accepts(gem) == puzzle.rule.accepts(gem) }
  }

  claim is_true_verdict(result.verdict, result.mistakes, puzzle)

  Pupil { name, ticks, rule } = pupil
  right_ticks = places_ticked_as(ticks, puzzle, gem => puzzle.rule.accepts(gem))
  written = rule
    else return Mark { name, right_ticks, against_own_rule: [], mistakes: [], verdict: :no_rule }

  against_own_rule = places_ticked_as(ticks, puzzle, gem => not written.accepts(gem))
  mistakes = gems.all_gems().filter(gem => written.accepts(gem) != puzzle.rule.accepts(gem))
  Mark { name, right_ticks, against_own_rule, mistakes, verdict: judge(mistakes, puzzle) }
}

fn places_ticked_as(ticks: [Tick], puzzle: Puzzle, accepts: fn(Gem) -> Bool) -> List<Size> {
  test_places.filter(
    at => ticks[at] == if accepts(puzzle.tests[at]) { :accepted } else { :rejected }
  )
}

spec fn is_true_verdict(verdict: Verdict, mistakes: [Gem], puzzle: Puzzle) -> Bool {
  fits_examples = every example in puzzle.examples { not mistakes.has(example.gem) }
  match verdict {
    :no_rule | :right => mistakes.size == 0
    :refuted(named) => named.size > 0 and every gem: Gem {
      named.has(gem) == (mistakes.has(gem) and puzzle.examples.any(example => example.gem == gem))
    }
    :misses_test(at) => fits_examples
      and at < puzzle.tests.size
      and mistakes.has(puzzle.tests[at])
      and every gem in puzzle.tests[..at] { not mistakes.has(gem) }
    :misses_other(named) => fits_examples
      and mistakes.has(named)
      and every gem in puzzle.tests { not mistakes.has(gem) }
  }
}

fn judge(mistakes: [Gem], puzzle: Puzzle) -> Verdict {
  claim result is not :no_rule and is_true_verdict(result, mistakes, puzzle)

  first = mistakes.first() else return :right
  against = puzzle.in_sheet_order().map(example => example.gem).filter(gem => mistakes.has(gem))
  if not against.is_empty() { return :refuted(against) }
  if puzzle.tests.find_where(gem => mistakes.has(gem)) is some(at) { return :misses_test(at) }
  :misses_other(first)
}
