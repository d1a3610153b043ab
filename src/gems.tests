test "there are 96 different gems" {
  expect all_gems().size == 96
  expect Set.of(all_gems()).size == 96
}

test "only a single difference is named" {
  gem = Gem(:round, :small, :star, 1)
  expect gem.only_difference(Gem(:square, :small, :star, 1)) == :outline
  expect gem.only_difference(Gem(:round, :large, :star, 1)) == :size
  expect gem.only_difference(Gem(:round, :small, :step, 1)) == :facets
  expect gem.only_difference(Gem(:round, :small, :star, 3)) == :flecks
  expect gem.only_difference(Gem(:round, :large, :star, 3)) is none
  expect gem.only_difference(gem) is none
}

test "each gem is one change away from nine others" (gem: Gem) {
  expect all_gems().count(other => gem.only_difference(other) is not none) == 9
}
