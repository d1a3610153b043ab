// Puts a class's marks into words, for the teacher.
import ./gems { Gem }
import ./lesson
import ./marks { Mark, Verdict }
import ./pupils { Pupil }
import ./puzzles { Puzzle }

pub fn text(class: [Pupil], puzzle: Puzzle) -> Text {
  marked = class.map(pupil => Mark(pupil, puzzle))
  var report = "{puzzle.name()}\n"
  for mark in marked { report.add("{pupil_line(mark, puzzle)}\n") }

  counts = List.filled_by(5, at => "{marked.count(mark => mark.right_ticks.has(at))}")
  report.add("Right by gem: {counts.join(" ")}\n")
  for group in lesson.same_wrong_rules(marked) { report.add("Same wrong rule: {names(group)}\n") }
  for showing in lesson.showings(marked, puzzle) {
    report.add("Show {puzzle.label(showing.example.gem)} to {names(showing.audience)}\n")
  }

  report
}

fn names(group: [Mark]) -> Text { group.map(mark => copy mark.name).join(", ") }

fn pupil_line(mark: Mark, puzzle: Puzzle) -> Text {
  line = "{mark.name}: {mark.right_ticks.size}/5; {verdict_wording(mark.verdict, puzzle)}"
  if mark.against_own_rule.is_empty() { return line }
  "{line}; against own rule: {mark.against_own_rule.map(at => puzzles.test_label(at)).join(", ")}"
}

fn verdict_wording(verdict: Verdict, puzzle: Puzzle) -> Text {
  match verdict {
    :no_rule => "no rule"
    :right => "right rule"
    :refuted(examples) => "refuted by {examples.map(gem => puzzle.label(gem)).join(" ")}"
    :misses_test(at) => near_miss(puzzle.tests[at], puzzles.test_label(at), puzzle)
    :misses_other(gem) => near_miss(gem, gem.description(), puzzle)
  }
}

fn near_miss(gem: Gem, name: Str, puzzle: Puzzle) -> Text {
  verb = if puzzle.rule.accepts(gem) { "rejects" } else { "accepts" }
  "fits the examples, but wrongly {verb} {name}"
}
