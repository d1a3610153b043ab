// Finds what a class's wrong rules have in common, for the next lesson.
import ./evidence { Example }
import ./marks { Mark }
import ./puzzles { Puzzle }

pub data Showing { example: Example, audience: List<Mark> }

// Two rules sort all gems alike exactly when they make the same mistakes.
pub fn same_wrong_rules(class: [Mark]) -> List<List<Mark>> {
  wrong = class.filter(mark => not mark.mistakes.is_empty())
  groups = wrong.group_by(mark => copy mark.mistakes).values()
  groups.filter(group => group.size >= 2).sorted_by(group => -group.size)
}

pub fn showings(class: [Mark], puzzle: Puzzle) -> List<Showing> {
  examples = puzzle.in_sheet_order()
  var waiting = copy class, plan = List<Showing>()
  loop {
    // On a tie, this takes the first.
    example = examples.max_by(each => waiting.count(mark => mark.mistakes.has(each.gem)))
      else panic("every puzzle has examples")
    audience = waiting.filter(mark => mark.mistakes.has(example.gem))
    if audience.is_empty() { return plan }

    waiting.retain(mark => not mark.mistakes.has(example.gem))
    plan.push(Showing { example, audience })
  }
}
