// What the sheet and the key share: an A4 page, its lettering and its boxes.
import markup
import ./gem_art { Stone }
import ./gems { Gem }
import ./puzzles { Puzzle }

pub const left = 40
pub const right = 800
pub const bottom = 1148
const margin = 40

pub const line_height = 19

// A card is a box around one gem. Five of them, with their gaps, just span the page.
pub const card_width = 144
pub const card_gap = 10

pub table Style | size: Int | weight: Int | anchor: Str | color: Str {
  title         | 28        | 700         | "start"     | "#20232e"
  heading       | 17        | 700         | "start"     | "#20232e"
  strong        | 14        | 700         | "start"     | "#20232e"
  body          | 14        | 400         | "start"     | "#20232e"
  label         | 13        | 700         | "middle"    | "#20232e"
  caption       | 11        | 400         | "middle"    | "#4a4f60"
  corner        | 14        | 400         | "end"       | "#4a4f60"
}

pub table Tint | fill: Str | border: Str {
  neutral      | "#f8f7f4" | "#cfccc2"
  accepted     | "#f0f9f1" | "#3f8f55"
  rejected     | "#fcf2f0" | "#b8574a"
}

pub fn side_tint(is_accepted: Bool) -> Tint {
  if is_accepted { :accepted } else { :rejected }
}

pub fn side_name(is_accepted: Bool) -> Text {
  if is_accepted { "Accepted" } else { "Rejected" }
}

pub type Page { title: Text, stone: Stone, parts: List<Html> }

pub fn Page.new(title: Str, puzzle: Puzzle) -> Page {
  stone = Stone.all[puzzle.number % Stone.all.size]
  var page = Page { title: "{title}: {puzzle.name()}", stone, parts: [stone.definitions()] }
  page.write(:title, left, 64, title)
  page.write(:corner, right, 64, puzzle.name())
  page
}

pub fn Page.write(edit self, style: Style, x: Int, y: Int, words: Str) {
  @parts.push(
    "<text x='{x}' y='{y}' font-size='{style.size}' font-weight='{style.weight}' text-anchor='{style.anchor}' fill='{style.color}'>{words}</text>\n"
  )
}

pub fn Page.box(edit self, tint: Tint, x: Int, y: Int, width: Int, height: Int) {
  @parts.push(
    "<rect x='{x}' y='{y}' width='{width}' height='{height}' rx='10' fill='{tint.fill}' stroke='{tint.border}' stroke-width='1.5'/>\n"
  )
}

pub fn Page.tick_box(edit self, x: Int, y: Int, words: Str) {
  @parts.push("<rect x='{x}' y='{y - 12}' width='14' height='14' fill='#fff' stroke='#20232e'/>\n")
  @write(:body, x + 22, y, words)
}

pub fn Page.line(edit self, from_x: Int, to_x: Int, y: Int) {
  @parts.push("<line x1='{from_x}' y1='{y}' x2='{to_x}' y2='{y}' stroke='#a9a8a2'/>\n")
}

// Draws a gem in a space that's centered on (x, y). Whatever its size, it stands just above its
// caption, so that the caption can't be taken for that of the gem below.
pub fn Page.gem(edit self, gem: Gem, x: Int, y: Int, caption: Str) {
  @parts.push(gem_art.draw(gem, @stone, x, y + 42))
  @write(:caption, x, y + 55, caption)
}

// Draws a test gem's card at its place in the row of five, and returns the x of its center. The
// caller fills in the part below the caption.
pub fn Page.test_card(edit self, at: Size, gem: Gem, tint: Tint, top: Int, height: Int) -> Int {
  x = left + at * (card_width + card_gap)
  center = x + card_width / 2
  @box(tint, x, top, card_width, height)
  @gem(gem, center, top + 52, puzzles.test_label(at))
  center
}

// If the content ends below `bottom`, the whole page shrinks to fit, so all gems keep one scale.
pub fn Page.svg(self, content_bottom: Int) -> Text {
  width = right + margin
  height = max(content_bottom, bottom) + margin
  image: Html = """
    <svg xmlns="http://www.w3.org/2000/svg" width="210mm" height="297mm" viewBox="0 0 {width} {height}" font-family="Helvetica, Arial, sans-serif">
    <title>{@title}</title>
    <rect width="{width}" height="{height}" fill="#fff"/>
    {@parts}</svg>
    """
  image.xml() + "\n"
}
