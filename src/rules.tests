fn accepted_count(rule: Rule) -> Int { gems.all_gems().count(gem => rule.accepts(gem)) }

test "each form accepts its share of the 96 gems" {
  expect accepted_count(:just(:round)) == 24
  expect accepted_count(:both(:round, :large)) == 12
  expect accepted_count(:either(:round, :large)) == 60
  expect accepted_count(:all_three(:round, :large, :star)) == 4
  expect accepted_count(:any_of_three(:round, :large, :star)) == 72
  expect accepted_count(:and_either(:round, :large, :star)) == 16
  expect accepted_count(:or_both(:round, :large, :star)) == 36
}

test "brackets show how a mixed rule is grouped" {
  expect Rule.just(:small).wording() == "it is small"
  expect Rule.either(:round, :small).wording() == "it is round or it is small"
  expect Rule.and_either(:small, :round, :star).wording()
    == "it is small and (it is round or it has star facets)"
  expect Rule.or_both(:small, :round, :star).wording()
    == "it is small or (it is round and it has star facets)"
}

// A reader may take a word that follows a whole condition as the start of the rule's next part.
fn joins_by(words: Str, word: Str) -> Bool {
  Condition.all.any(condition => words.contains("it {condition.wording} {word} "))
}

test "no wording mixes “and” with “or” unless a bracket says which comes first" {
  for rule in repertoire() {
    wording = rule.wording()
    for words in wording.split('(') {
      expect not (joins_by(words, "and") and joins_by(words, "or"))
    }
  }
}

test "the repertoire is complete, and no two of its rules sort every gem alike" {
  // The features have 14, 2, 6 and 14 conditions, which make 432 pairs and 1,904 triples.
  expected = 36 + 432 * 2 + 1904 * 8
  all = gems.all_gems()
  sortings = repertoire().map(rule => all.map(gem => rule.accepts(gem)))
  expect sortings.size == expected
  expect Set.of(sortings).size == expected
}
