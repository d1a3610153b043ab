const one_of_each_form: List<Rule> = [
  :just(:large),
  :both(:round, :flecked),
  :either(:small, :step),
  :all_three(:curved, :large, :faceted),
  :any_of_three(:square, :star, :no_flecks),
  :and_either(:small, :triangle, :many_flecks),
  :or_both(:no_facets, :not_round, :large),
]

test "the examples leave only the hidden rule, and have a pair for each of its features" {
  rule = each(one_of_each_form)
  var rng = random.new(1)
  repertoire = rules.repertoire()
  examples = choose_examples(rule, repertoire, edit rng)

  expect repertoire.filter(rival => not examples.any(example => example.refutes(rival))) == [rule]
  expect Set.of(examples.map(example => example.gem)).size == examples.size
  expect Set.of(pairs(examples).map(pair => pair.feature))
    == Set.of(rule.conditions().map(condition => condition.feature))

  paired = examples.count(example => examples.any(other => example.contrast(other) is not none))
  expect paired * 4 >= examples.size * 3
}

test "a pair has one gem on each side, and one difference" {
  examples = [
    Example { gem: Gem(:round, :small, :star, 0), is_accepted: false },
    Example { gem: Gem(:round, :large, :star, 0), is_accepted: true },
    Example { gem: Gem(:round, :large, :star, 1), is_accepted: true },
  ]
  expect pairs(examples)
    == [Pair { accepted: examples[1].gem, rejected: examples[0].gem, feature: :size }]
}
