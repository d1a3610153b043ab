// Gems, and the four features in which they vary.
import unicode

pub type Outline = round | teardrop | square | triangle
pub type GemSize = small | large
pub type Facets = smooth | star | step
pub type Flecks = Int where 0 <= it <= 3

pub data Gem { outline: Outline, size: GemSize, facets: Facets, flecks: Flecks }

pub type Feature = outline | size | facets | flecks

// The position of a value among its feature's values, such as 2 for a square outline.
pub type Value = Int where 0 <= it <= 3

pub fn Gem.new(outline: Outline, size: GemSize, facets: Facets, flecks: Flecks) -> Gem {
  Gem { outline, size, facets, flecks }
}

pub fn Gem.description(self) -> Text {
  facets = if @facets is :smooth { "no" } else { @facets.name }
  "{@size} {@outline}, {facets} facets, {@flecks.with_noun("fleck", "flecks")}"
}

// Ignores case and spacing.
pub fn Gem.from_description(text: Str) -> Gem? {
  wanted = normalize(text)
  all_gems().first_where(gem => normalize(gem.description()) == wanted)
}

fn normalize(description: Str) -> Text {
  unicode.words(description.lower_ascii().replace(",", " , ")).join(" ")
}

pub fn Gem.value(self, feature: Feature) -> Value {
  match feature {
    :outline => Int(@outline)
    :size => Int(@size)
    :facets => Int(@facets)
    :flecks => @flecks
  }
}

// Returns none unless the two gems differ in exactly one feature.
pub fn Gem.only_difference(self, other: Gem) -> Feature? {
  claim (result == :outline) == (other != self and other == Gem { ..self, outline: other.outline })
  claim (result == :size) == (other != self and other == Gem { ..self, size: other.size })
  claim (result == :facets) == (other != self and other == Gem { ..self, facets: other.facets })
  claim (result == :flecks) == (other != self and other == Gem { ..self, flecks: other.flecks })

  var found: Feature? = none
  for feature in Feature.all {
    if @value(feature) == other.value(feature) { continue }
    if found is not none { return none }
    found = feature
  }

  found
}

pub fn all_gems() -> List<Gem> {
  claim result.size == 96 and result.all_distinct(gem => gem)
  claim every gem: Gem { result.has(gem) }

  var gems = List<Gem>()
  for outline in Outline.all {
    for size in GemSize.all {
      for facets in Facets.all {
        for flecks in 0..=3 { gems.push(Gem(outline, size, facets, flecks)) }
      }
    }
  }

  gems
}
