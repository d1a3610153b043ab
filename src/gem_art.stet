// Draws a gem. Every feature shows in lines or dots, so that it survives a photocopier.
import markup
import ./gems { Flecks, Gem, Outline }

// All the gems of a puzzle are of one stone, so that color is never a clue.
pub table Stone | light: Str | body: Str | dark: Str {
  aquamarine    | "#e2f8fc"  | "#58bfdc" | "#14566e"
  amethyst      | "#f5ebff"  | "#b592e6" | "#4c2d80"
  citrine       | "#fff7d9"  | "#f0b840" | "#77500a"
  emerald       | "#e3fbec"  | "#5cc794" | "#145c3c"
  rose_quartz   | "#ffedf2"  | "#ee90ad" | "#83264a"
}

// The gradient that `draw` refers to. A page needs it once.
pub fn Stone.definitions(self) -> Html {
  """
    <defs><radialGradient id="stone" cx="0.38" cy="0.36" r="0.7"><stop offset="0" stop-color="{@light}"/><stop offset="1" stop-color="{@body}"/></radialGradient></defs>
    """
}

// Draws the gem standing on (x, y). A large one is at most 88 units across.
pub fn draw(gem: Gem, stone: Stone, x: Int, y: Int) -> Html {
  scale = match gem.size {
    :small => 0.55
    :large => 1.0
  }

  parts: List<Html> = [
    "<path d='{outline_path(gem.outline)}' fill='url(#stone)' stroke-width='2.6'/>",
    Html.join(draw_facets(gem, stone)),
    Html.join(fleck_places(gem.flecks).map(((cx, cy)) => draw_fleck(cx, cy))),
  ]

  "<g class='gem' transform='translate({x} {y}) scale({scale}) translate(0 {-foot(gem.outline)})' stroke='{stone.dark}' stroke-linejoin='round'>{parts}</g>\n"
}

// How far an outline reaches below (0, 0), where its facets and flecks are centered.
table foot(outline: Outline) -> Int {
  :round    => 39
  :teardrop => 30
  :square   => 35
  :triangle => 26
}

// An outline runs clockwise through points, by an arc of this radius or, for 0, by a straight line.
data Edge { radius: Int, x: Int, y: Int }

fn line(x: Int, y: Int) -> Edge { Edge { radius: 0, x, y } }
fn arc(radius: Int, x: Int, y: Int) -> Edge { Edge { radius, x, y } }

fn edges(outline: Outline) -> List<Edge> {
  match outline {
    :round => [
      (15, -36),
      (36, -15),
      (36, 15),
      (15, 36),
      (-15, 36),
      (-36, 15),
      (-36, -15),
      (-15, -36),
    ].map(((x, y)) => arc(39, x, y))
    :teardrop => [
      line(24, -18),
      arc(30, 29, 8),
      arc(30, 11, 28),
      arc(30, -11, 28),
      arc(30, -29, 8),
      arc(30, -24, -18),
      line(0, -53),
    ]
    :square => [
      (0, -35),
      (35, -35),
      (35, 0),
      (35, 35),
      (0, 35),
      (-35, 35),
      (-35, 0),
      (-35, -35),
    ].map(((x, y)) => line(x, y))
    :triangle =>
      [(21, -12), (42, 26), (0, 26), (-42, 26), (-21, -12), (0, -50)].map(((x, y)) => line(x, y))
  }
}

fn Edge.command(self) -> Text {
  if @radius == 0 { "L{@x} {@y}" } else { "A{@radius} {@radius} 0 0 1 {@x} {@y}" }
}

fn outline_path(outline: Outline) -> Text {
  around = edges(outline)
  start = around[around.size - 1]
  "M{start.x} {start.y}{around.map(edge => edge.command()).join("")}Z"
}

fn draw_facets(gem: Gem, stone: Stone) -> List<Html> {
  var facets = List<Html>()
  match gem.facets {
    :smooth => {}
    :star => {
      around = edges(gem.outline)
      for at, edge in around {
        start = around[(at - 1).floor_mod(around.size)]
        wedge = "M0 0L{start.x} {start.y}{edge.command()}Z"
        shade = if at % 2 == 0 { stone.body } else { stone.light }
        facets.push("<path d='{wedge}' fill='{shade}' fill-opacity='0.6' stroke-width='1.3'/>")
      }
    }
    :step => for scale in [0.76, 0.52] {
      width = (1.3 / scale).to_fixed(1)
      facets.push(
        "<path d='{outline_path(gem.outline)}' transform='scale({scale})' fill='{stone.light}' fill-opacity='0.45' stroke-width='{width}'/>"
      )
    }
  }

  facets
}

fn fleck_places(count: Flecks) -> List<(Int, Int)> {
  claim result.size == count

  // No two flecks touch: with its ring, one is just under 15 units across.
  claim every i, a in result {
    every b in result[..i] { (a.0 - b.0).power(2) + (a.1 - b.1).power(2) >= 15 * 15 }
  }

  match count {
    0 => []
    1 => [(0, 0)]
    2 => [(-9, 0), (9, 0)]
    3 => [(0, -10), (-9, 6), (9, 6)]
  }
}

// The white ring keeps a fleck apart from the lines of the facets below it.
fn draw_fleck(x: Int, y: Int) -> Html {
  "<circle cx='{x}' cy='{y}' r='6.4' fill='#16161d' stroke='#fff' stroke-width='2'/>"
}
