test "the test catches a guess that's wrong about only four gems" {
  var rng = random.new(each(0..10))
  close: Rule = :or_both(:star, :round, :one_fleck)
  rule: Rule = :or_both(:star, :round, :few_flecks)
  tests = choose_tests(rule, [], [close], edit rng) else panic("no test was found")
  expect tests.any(gem => rule.accepts(gem) != close.accepts(gem))
}

test "there's no test if the examples use up a side, or if a guess can't be caught" {
  var rng = random.new(1)
  round = gems.all_gems()
    .filter(gem => gem.outline is :round)
    .map(gem => Example { gem, is_accepted: true })
  expect choose_tests(:just(:round), round[1..], [], edit rng) is none
  expect choose_tests(:just(:round), round[3..], [], edit rng) is not none
  expect choose_tests(:just(:round), [], [:just(:round)], edit rng) is none
}
