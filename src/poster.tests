const page = Page { width: 1000, height: 700 }

fn poster_of(terms: [Term], title: Str = "Title", left_name: Str = "fans") -> Text {
  groups = Groups {
    left: Group { name: left_name, reviews: List.filled(20, "") },
    right: Group { name: "critics", reviews: List.filled(10, "") },
    skipped: 0,
  }

  draw(layout.lay_out(terms, page.cloud_area(), page.largest_size()), groups, title, page)
}

fn term(label: Str, left: Size, right: Size, toward: Lean) -> Term {
  Term { key: label, label, left, right, lean: toward }
}

// Returns an attribute of the first text element that says `text`.
fn attribute(svg: Str, text: Str, name: Str) -> Int? {
  line = try svg.lines().first_where(each_line => each_line.contains(">{text}</text>"))
  attribute_in(line, name)
}

fn attribute_in(line: Str, name: Str) -> Int? {
  element = line.cut_text("<text").1
  value = try (try element).replace("'", "\"").cut_text(" {name}=\"").1
  Text(value.cut('"').0).to_int()
}

test "a term stands over the mark for its ratio, in the type that the scale gives its count" {
  svg = poster_of([term("warm", 16, 0, -800), term("plot", 6, 3, 0), term("dull", 0, 4, 500)])
  expect attribute(svg, "plot", "x") == 500 and attribute(svg, "even", "x") == 500
  expect attribute(svg, "dull", "x") == 500 + 223 and attribute(svg, "3×", "x") == 500 - 223
  expect attribute(svg, "warm", "font-size") == 62 and attribute(svg, "16", "font-size") == 62
  expect attribute(svg, "dull", "font-size") == 31 and attribute(svg, "4", "font-size") == 31
  expect svg.contains("<title>fans: 6 of 20, critics: 3 of 10</title>")
  expect not svg.contains("Didn't fit")
}

test "a term is held to the width of its letters, and has its group's color" {
  svg = poster_of([term("warm", 16, 0, -800), term("dull", 0, 4, 500)])

  // In 62-pixel type, "warm" is 2.612 ems wide. In 31-pixel type, "dull" is 1.778.
  expect svg.contains(`textLength="162" lengthAdjust="spacingAndGlyphs" fill="#006882">warm<`)
  expect svg.contains(`textLength="56" lengthAdjust="spacingAndGlyphs" fill="#ba3e16">dull<`)
  expect svg.contains("fill='#006882'>← fans") and svg.contains("fill='#ba3e16'>critics")
}

test "the samples in the scale of sizes don't overlap" {
  svg = poster_of([term("warm", 1600, 0, -800), term("dull", 0, 400, 500)])
  var end = 0
  for sample in ["400", "800", "1600"] {
    x = attribute(svg, sample, "x") else panic("the sample is missing")
    size = attribute(svg, sample, "font-size") else panic("the sample is missing")
    expect x > end
    end = x + sample.size * size * 556 / 1000
  }
}

test "the poster names what didn't fit, as far as one line allows" {
  terms = List.filled_by(100, n => term("word{n}", 2, 1, 0))
  tiny = [term("plot", 200, 100, 0), term("rare", 2, 1, 0), term("odd", 2, 1, 0)]
  expect poster_of(tiny).contains("fit: rare, odd</text>")
  expect poster_of(terms).contains(" more</text>")
  expect poster_of([term("ha".repeat(100), 2, 1, 0)]).contains("fit: 1 term</text>")
}

test "a title or a group's name can't break the markup" {
  svg = poster_of([term("plot", 2, 1, 0)], title: "<b>War & Peace\u{1}", left_name: "</svg>")
  expect svg.contains("&lt;b&gt;War &amp; Peace") and not svg.has(1) and svg.count("</svg>") == 1
}

test "a long title is set smaller" {
  title = "m".repeat(50)
  expect attribute(poster_of([term("plot", 2, 1, 0)], title), title, "font-size") == 20
}

test "a title whose letters are wider than their estimate stays on the page" {
  title = "Ж".repeat(34)
  expect attribute(poster_of([term("plot", 2, 1, 0)], title), title, "textLength") == 898
}

test "a heading is held to its part of the page, whatever its letters and font" (text: Text) {
  heading = text.replace("\n", " ").repeat(each(1, 30, 1000))
  svg = poster_of([term("plot", 2, 1, 0)], title: heading, left_name: heading)
  [title, left, right, ..] =
    svg.lines().filter(line => line.starts_with("<text ")) else panic("a heading is missing")
  expect attribute_in(title, "textLength") is some(width) and width <= 900
  for side in [left, right] {
    expect attribute_in(side, "textLength") is some(half) and half < 450
  }
}

expect [-1000, 0, 1000].map(toward => color(toward)) == ["#006882", "#706c66", "#ba3e16"]
