// Lists every competing rule, so that a teacher can answer a guess that isn't in the key.
import ./puzzles { Puzzle }
import ./rules

// Each line has a rule and the examples that knock it out. Short rules come first, and among those
// of one length, the ones that miss the fewest examples.
pub fn listing(puzzle: Puzzle) -> Text {
  in_sheet_order = puzzle.in_sheet_order()
  entries = rules.repertoire().filter(rule => rule != puzzle.rule).map(rule => {
    (rule, in_sheet_order.filter(example => example.refutes(rule)))
  })

  var text = ""
  for (rule, against) in entries.sorted_by(entry => (entry.0.conditions().size, entry.1.size)) {
    labels = against.map(example => puzzle.label(example.gem))
    text.add("{rule.wording()}: {labels.join(" ")}\n")
  }

  text
}
