test "there are 96 different gems" {
  expect all_gems().size == 96
  expect Set.of(all_gems()).size == 96
}

test "only a single difference is named" {
  gem = Gem(:round, :small, :star, 1)
  expect gem.only_difference(Gem(:square, :small, :star, 1)) == :outline
  expect gem.only_difference(Gem(:round, :large, :star, 1)) == :size
  expect gem.only_difference(Gem(:round, :small, :step, 1)) == :facets
  expect gem.only_difference(Gem(:round, :small, :star, 3)) == :flecks
  expect gem.only_difference(Gem(:round, :large, :star, 3)) is none
  expect gem.only_difference(gem) is none
}

test "each gem is one change away from nine others" (gem: Gem) {
  expect all_gems().count(other => gem.only_difference(other) is not none) == 9
}

test Gem.description {
  Gem(:round, :small, :smooth, 1)  => "small round, no facets, 1 fleck"
  Gem(:teardrop, :large, :star, 0) => "large teardrop, star facets, 0 flecks"
  Gem(:square, :small, :step, 3)   => "small square, step facets, 3 flecks"
}

test "every gem is read back from its description" {
  for gem in all_gems() { expect Gem.from_description(gem.description()) == gem }
}

test "a description may be in any case, and spaced freely" {
  text = each(" SMALL Round ,no  facets, 2 Flecks ", "small\tround,no\u{a0}facets,2 flecks")
  expect Gem.from_description(text) == Gem(:round, :small, :smooth, 2)
}

test "no other wording describes a gem" {
  text = each(
    "",
    "small round, 1 fleck",
    "small round no facets 1 fleck",
    "round small, no facets, 1 fleck",
    "smallround, no facets, 1 fleck",
    "small round, smooth facets, 1 fleck",
    "small round, star, 1 fleck",
    "small round, no facets, 1 flecks",
    "small round, no facets, no flecks",
    "small round, no facets, 4 flecks",
    "small round, no facets, 1 fleck,",
    "small round, no facets, 1 fleck.",
  )
  expect Gem.from_description(text) is none
}
