// Draws a cloud as an SVG poster, with its headings and scales.
import markup
import ./layout { Axis, Cloud, Placement, TypeScale, holds_text }
import ./lean { Lean }
import ./letters { Extent }
import ./packing { Area, Spot, are_apart, is_inside }
import ./reviews { Group, Groups }
import ./terms { Term }

// The smallest page has just enough room for the headings and scales, and on a larger page
// than the largest they'd look lost. The SVG can be printed at any size.
pub type Width = Int where 1000 <= it <= 2400, "has to be from 1000 to 2400"
pub type Height = Int where 700 <= it <= 2400, "has to be from 700 to 2400"
pub data Page { width: Width, height: Height }

const margin = 50
const header_height = 160

const paper = "#fbf8f1"
const ink = "#2b2926"
const faint_ink = "#6f6a62"
const rule_color = "#ddd6c8"

const even_color = [112, 108, 102]
const left_color = [0, 104, 130]
const right_color = [186, 62, 22]
const full_color_lean = 450

// The ratios that the axis marks, as fractions.
const ticks = [(3, 2), (2, 1), (3, 1), (5, 1), (10, 1)]

pub fn Page.cloud_area(self) -> Area {
  // Packing moves a term by a twelfth of the axis's length at most.
  claim 12 * result.max_drift <= 2 * result.half_width

  half_width = @width / 2 - margin
  half_height = (@height - header_height - @footer_height()) / 2
  Area { half_width, half_height, max_drift: half_width / 6 }
}

pub fn Page.largest_size(self) -> Size {
  // On any page, the most used term is large enough to be drawn.
  claim result >= layout.smallest_size

  min(@width / 16, @height / 11)
}

// The scale of sizes may have a sample in the largest type.
fn Page.footer_height(self) -> Int { 135 + @largest_size() * 3 / 4 }

fn Page.center_x(self) -> Int { @width / 2 }
fn Page.center_y(self) -> Int { header_height + @cloud_area().half_height }
fn Page.axis_y(self) -> Int { @height - @footer_height() + 16 }

// Where a term's text goes on the page: `x` is its middle, and `y` is its baseline.
data Anchor { x: Int, y: Int }

fn Page.anchor(self, spot: Spot, text: Extent) -> Anchor {
  claim result.x - @center_x() == spot.x

  // The letters stay between the margins, below the headings and above the axis.
  claim if is_inside(spot, @cloud_area()) and holds_text(spot, text) {
    2 * margin <= 2 * result.x - text.width
      and 2 * result.x + text.width <= 2 * (@width - margin)
      and header_height <= result.y - text.ascent
      and result.y + text.descent < @axis_y() < @height
  }

  padding = (spot.height - text.ascent - text.descent) / 2
  Anchor { x: @center_x() + spot.x, y: @center_y() + spot.top + padding + text.ascent }
}

// Terms whose boxes are apart in the layout don't overlap on the page.
pub proof fn letters_stay_apart(page: Page, a: Spot, a_text: Extent, b: Spot, b_text: Extent) {
  require are_apart(a, b) and holds_text(a, a_text) and holds_text(b, b_text)

  claim if page.anchor(a, a_text) returns first and page.anchor(b, b_text) returns second {
    2 * (first.x - second.x).abs() >= a_text.width + b_text.width
      or first.y + a_text.descent <= second.y - b_text.ascent
      or second.y + b_text.descent <= first.y - a_text.ascent
  }
}

pub fn draw(cloud: Cloud, groups: Groups, title: Str, page: Page) -> Text {
  // The cloud was laid out for this page.
  proved require every placement in cloud.placements {
    if placement.spot is some(spot) {
      is_inside(spot, page.cloud_area()) and holds_text(spot, placement.text)
    }
  }

  drawn = cloud.placements.filter_map(placement => draw_term(placement, groups, page))
  svg: Html = """
    <svg xmlns="http://www.w3.org/2000/svg" width="{page.width}" height="{page.height}" viewBox="0 0 {page.width} {page.height}" font-family="{letters.font_family}">
    <title>{title}</title>
    <rect width="{page.width}" height="{page.height}" fill="{paper}"/>
    {draw_headings(groups, title, page)}
    {draw_axis(cloud.axis, page)}
    <g id="terms" font-weight="bold">
    {drawn}</g>
    {draw_size_scale(cloud, page)}
    {draw_unplaced(cloud.unplaced(), page)}
    </svg>

    """
  svg.xml()
}

// Tells what `draw` returned from any other picture.
pub fn is_poster(text: Str) -> Bool {
  text.starts_with("<svg ")
    and text.contains("\n<g id=\"terms\" font-weight=\"bold\">\n")
    and text.ends_with("\n</svg>\n")
}

// textLength holds the term to its measured width, even if the viewer substitutes another font.
fn draw_term(placement: Placement, groups: Groups, page: Page) -> Html? {
  spot = try placement.spot
  Placement { term, size, text, .. } = placement
  Anchor { x, y } = page.anchor(spot, text)
  counts = "{share_text(term.left, groups.left)}, {share_text(term.right, groups.right)}"
  html: Html = """
    <g><title>{counts}</title><text x="{x}" y="{y}" font-size="{size}" text-anchor="middle" textLength="{text.width}" lengthAdjust="spacingAndGlyphs" fill="{color(term.lean)}">{term.label}</text></g>

    """
  html
}

fn share_text(used: Int, group: Group) -> Text { "{group.name}: {used} of {group.reviews.size}" }

fn color(toward: Lean) -> Text {
  side = if toward < 0 { left_color } else { right_color }
  strength = min(toward.abs(), full_color_lean)
  var hex = "#"
  for at, even in even_color {
    hex.add((even + (side[at] - even) * strength / full_color_lean).hex(2))
  }

  hex
}

// A line of text that isn't a term. It's set smaller if it would be wider than `room`.
data Caption {
  size: Int,
  room: Int,
  anchor: Str = "middle",
  fill: Text = faint_ink,
  is_bold: Bool = false,
}

fn Caption.draw(self, text: Str, x: Int, y: Int) -> Html {
  extent = letters.measure(text)
  width = extent.at_size(@size).width
  size = if width > @room { max(@size * @room / width, 1) } else { @size }

  // Bold text is held to its measured width, as a term is. Lighter text is narrower than that.
  if @is_bold {
    length = min(extent.at_size(size).width, @room)
    return "<text x='{x}' y='{y}' font-size='{size}' font-weight='bold' text-anchor='{@anchor}' textLength='{length}' lengthAdjust='spacingAndGlyphs' fill='{@fill}'>{text}</text>\n"
  }

  "<text x='{x}' y='{y}' font-size='{size}' text-anchor='{@anchor}' fill='{@fill}'>{text}</text>\n"
}

fn draw_headings(groups: Groups, title: Str, page: Page) -> List<Html> {
  room = page.cloud_area().half_width
  heading = Caption { size: 44, room: 2 * room, fill: ink, is_bold: true }
  side = Caption { size: 26, room: room - 20, is_bold: true }
  left = Caption { ..side, anchor: "start", fill: color(-lean.full_lean) }
  right = Caption { ..side, anchor: "end", fill: color(lean.full_lean) }
  [
    heading.draw(title, page.center_x(), 76),
    left.draw("← {group_heading(groups.left)}", margin, 134),
    right.draw("{group_heading(groups.right)} →", page.width - margin, 134),
  ]
}

fn group_heading(group: Group) -> Text {
  "{group.name} ({group.reviews.size.with_noun("review", "reviews")})"
}

fn draw_line(from: (Int, Int), to: (Int, Int), stroke: Str) -> Html {
  "<line x1='{from.0}' y1='{from.1}' x2='{to.0}' y2='{to.1}' stroke='{stroke}' stroke-width='2'/>\n"
}

fn draw_axis(axis: Axis, page: Page) -> List<Html> {
  center = page.center_x()
  y = page.axis_y()
  half_width = page.cloud_area().half_width
  note = "How many times as likely one group is to use the term, tempered for small counts"
  var parts: List<Html> = [
    draw_line((center, header_height - 50), (center, y), rule_color),
    draw_line((center - half_width, y), (center, y), color(-lean.full_lean)),
    draw_line((center, y), (center + half_width, y), color(lean.full_lean)),
    draw_tick("even", center, y, color(0)),
    Caption { size: 16, room: 2 * half_width }.draw(note, center, y + 56),
  ]

  for (more, fewer) in ticks {
    for toward in [lean.of_ratio(more, fewer), lean.of_ratio(fewer, more)] {
      if axis.x(toward).abs() > half_width { continue }
      label = "{F64(more) / F64(fewer)}×"
      parts.push(draw_tick(label, center + axis.x(toward), y, color(toward)))
    }
  }

  parts
}

fn draw_tick(label: Str, x: Int, y: Int, fill: Str) -> Html {
  caption = Caption { size: 18, room: 60, fill, is_bold: true }
  "{draw_line((x, y), (x, y + 8), fill)}{caption.draw(label, x, y + 28)}"
}

// Shows a few counts, each in the type that a term with that count has.
fn draw_size_scale(cloud: Cloud, page: Page) -> List<Html> {
  counts =
    cloud.placements.filter_map(placement => placement.spot.map(_ => placement.term.reviews()))
  fewest = counts.min() else return []
  most = counts.max() else return []
  var samples: List<Int> = [fewest, (fewest * most).isqrt(), most]
  samples.dedup()

  y = page.height - 56
  label = Caption { size: 16, room: 200, anchor: "start" }
  var parts: List<Html> = [label.draw("Reviews that use the term:", margin, y)]
  var x = margin + 210
  for count in samples {
    size = cloud.scale.size(count)
    width = letters.measure("{count}").at_size(size).width
    sample = Caption { size, room: width, anchor: "start", is_bold: true }
    parts.push(sample.draw("{count}", x, y))
    x += width + 24
  }

  parts
}

// Names as many as one line holds.
fn draw_unplaced(unplaced: [Term], page: Page) -> List<Html> {
  if unplaced.is_empty() { return [] }
  caption = Caption { size: 14, room: 2 * page.cloud_area().half_width, anchor: "start" }
  var named = 0
  while named < unplaced.size {
    longer = unplaced_line(unplaced, named + 1)
    if letters.measure(longer).at_size(caption.size).width > caption.room { break }
    named += 1
  }

  [caption.draw(unplaced_line(unplaced, named), margin, page.height - 24)]
}

fn unplaced_line(unplaced: [Term], named: Int) -> Text {
  if named == 0 {
    return "Didn't fit: {unplaced.size.with_noun("term", "terms")}"
  }

  rest = if named < unplaced.size {
    ", and {(unplaced.size - named).with_commas()} more"
  } else {
    ""
  }

  "Didn't fit: {unplaced[..named].map(term => term.label).join(", ")}{rest}"
}
