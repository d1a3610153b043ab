// Finds what a class's wrong rules have in common, for the next lesson.
import ./evidence { Example }
import ./marks { Mark }
import ./puzzles { Puzzle }

pub data Showing { example: Example, audience: List<Mark> }

// Two rules sort all gems alike exactly when they make the same mistakes.
pub fn same_wrong_rules(class: [Mark]) -> List<List<Mark>> {
  wrong = class.filter(mark => not mark.mistakes.is_empty())
  groups = wrong.group_by(mark => copy mark.mistakes).values()
  groups.filter(group => group.size >= 2).sorted_by(group => -group.size)
}

spec fn refutes_its_audience(showing: Showing, class: [Mark], puzzle: Puzzle) -> Bool {
  puzzle.examples.has(showing.example)
    and showing.audience.size > 0
    and every mark in showing.audience {
      class.has(mark) and mark.mistakes.has(showing.example.gem)
    }
}

pub fn showings(class: [Mark], puzzle: Puzzle) -> List<Showing> {
  claim every mark in class {
    result.count(showing => showing.audience.has(mark))
      == if puzzle.examples.any(example => mark.mistakes.has(example.gem)) { 1 } else { 0 }
  }

  claim every showing in result { refutes_its_audience(showing, class, puzzle) }

  examples = puzzle.in_sheet_order()
  var waiting = copy class, plan = List<Showing>()
  loop {
    invariant every mark in waiting { class.has(mark) }
    invariant every showing in plan { refutes_its_audience(showing, class, puzzle) }
    invariant every mark in class {
      plan.count(showing => showing.audience.has(mark)) == if waiting.has(mark) { 0 } else { 1 }
    }

    // On a tie, this takes the first.
    example = examples.max_by(each => waiting.count(mark => mark.mistakes.has(each.gem)))
      else panic("every puzzle has examples")
    audience = waiting.filter(mark => mark.mistakes.has(example.gem))
    if audience.is_empty() { return plan }

    waiting.retain(mark => not mark.mistakes.has(example.gem))
    plan.push(Showing { example, audience })
  }
}
