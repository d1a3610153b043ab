import ./gems

test "every way to split a feature's values in two is listed once" {
  feature = each(Feature.all)
  value_count = Set.of(gems.all_gems().map(gem => gem.value(feature))).size
  splits = Condition.all.filter(condition => condition.feature == feature)
  expect splits.size == (1 << value_count) - 2
  for split in splits {
    expect split.values.size == value_count and split.values.has('x') and split.values.has('.')
    expect splits.count(other => other.values == split.values) == 1
  }
}

test "the conditions that one gem meets" {
  gem = Gem(:teardrop, :large, :step, 2)
  plain = Condition.all.filter(condition => condition.oddness <= 1 and condition.holds(gem))
  expect plain.map(condition => condition.wording) == [
    "is a teardrop",
    "is not round",
    "is not a square",
    "is not a triangle",
    "has a curved outline",
    "is large",
    "has step facets",
    "has facets",
    "has no star facets",
    "has at least 1 fleck",
    "has exactly 2 flecks",
    "has at least 2 flecks",
  ]
}
