test "no two gems look the same" {
  pictures = gems.all_gems().map(gem => draw(gem, :emerald, 0, 0).xml())
  expect Set.of(pictures).size == 96
}

test "a gem has a dot for each fleck, and inner lines only if it has facets" (
  gem: Gem,
  stone: Stone,
) {
  picture = draw(gem, stone, 0, 0).xml()
  expect picture.count("<circle") == gem.flecks
  expect (picture.count("<path") == 1) == (gem.facets is :smooth)
}
