// Every yes-or-no question that can be asked about one feature of a gem.
import ./gems { Feature, Gem }

// `values` has a character for each value of the feature, in order, and an x marks those that meet
// the condition. `oddness` is 0 for what a pupil would try first, and 3 for an arbitrary grouping.
pub table Condition  | feature: Feature | values: Str | oddness: Int | wording: Str {
  round              | :outline         | "x..."      | 0            | "is round"
  teardrop           | :outline         | ".x.."      | 0            | "is a teardrop"
  square             | :outline         | "..x."      | 0            | "is a square"
  triangle           | :outline         | "...x"      | 0            | "is a triangle"
  not_round          | :outline         | ".xxx"      | 1            | "is not round"
  not_teardrop       | :outline         | "x.xx"      | 1            | "is not a teardrop"
  not_square         | :outline         | "xx.x"      | 1            | "is not a square"
  not_triangle       | :outline         | "xxx."      | 1            | "is not a triangle"
  curved             | :outline         | "xx.."      | 1            | "has a curved outline"
  straight           | :outline         | "..xx"      | 1            | "has only straight sides"
  round_or_square    | :outline         | "x.x."      | 3            | "has a round or square outline"
  round_or_triangle  | :outline         | "x..x"      | 3            | "has a round or triangle outline"
  teardrop_or_square | :outline         | ".xx."      | 3            | "has a teardrop or square outline"
  pointed_top        | :outline         | ".x.x"      | 2            | "has a pointed top"
  small              | :size            | "x."        | 0            | "is small"
  large              | :size            | ".x"        | 0            | "is large"
  no_facets          | :facets          | "x.."       | 0            | "has no facets"
  star               | :facets          | ".x."       | 0            | "has star facets"
  step               | :facets          | "..x"       | 0            | "has step facets"
  faceted            | :facets          | ".xx"       | 0            | "has facets"
  not_star           | :facets          | "x.x"       | 1            | "has no star facets"
  not_step           | :facets          | "xx."       | 1            | "has no step facets"
  no_flecks          | :flecks          | "x..."      | 0            | "has no flecks"
  flecked            | :flecks          | ".xxx"      | 0            | "has at least 1 fleck"
  one_fleck          | :flecks          | ".x.."      | 1            | "has exactly 1 fleck"
  two_flecks         | :flecks          | "..x."      | 1            | "has exactly 2 flecks"
  three_flecks       | :flecks          | "...x"      | 1            | "has exactly 3 flecks"
  few_flecks         | :flecks          | "xx.."      | 1            | "has at most 1 fleck"
  many_flecks        | :flecks          | "..xx"      | 1            | "has at least 2 flecks"
  not_three_flecks   | :flecks          | "xxx."      | 2            | "has at most 2 flecks"
  odd_flecks         | :flecks          | ".x.x"      | 2            | "has 1 or 3 flecks"
  even_flecks        | :flecks          | "x.x."      | 2            | "has 0 or 2 flecks"
  middle_flecks      | :flecks          | ".xx."      | 2            | "has 1 or 2 flecks"
  extreme_flecks     | :flecks          | "x..x"      | 3            | "has 0 or 3 flecks"
  not_one_fleck      | :flecks          | "x.xx"      | 3            | "has 0, 2 or 3 flecks"
  not_two_flecks     | :flecks          | "xx.x"      | 3            | "has 0, 1 or 3 flecks"
}

pub fn Condition.holds(self, gem: Gem) -> Bool { @values[gem.value(@feature)] == 'x' }
