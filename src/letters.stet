// Measures text by built-in letter widths, which are those of bold Helvetica and of the fonts that
// were made to match it.
import unicode

pub const font_family = "Helvetica, Arial, 'Liberation Sans', sans-serif"

// The tables are for type of this size.
const em = 1000
const mark_height = 230

// The room that a line of text takes along, above and below its baseline.
pub data Extent { width: Size, ascent: Size, descent: Size }

pub fn measure(text: Str) -> Extent {
  var extent = Extent { width: 0, ascent: 0, descent: 0 }
  for grapheme in unicode.graphemes(text) {
    letter = measure_grapheme(grapheme)
    extent.width += letter.width
    extent.ascent = max(extent.ascent, letter.ascent)
    extent.descent = max(extent.descent, letter.descent)
  }

  extent
}

// Scales what `measure` returned to a font size. It rounds up, so that the text stays inside.
pub fn Extent.at_size(self, size: Size) -> Extent {
  Extent {
    width: (@width * size).ceil_div(em),
    ascent: (@ascent * size).ceil_div(em),
    descent: (@descent * size).ceil_div(em),
  }
}

// Marks stack, so each one adds room both above and below its letter.
fn measure_grapheme(grapheme: Str) -> Extent {
  parts = unicode.nfd(grapheme)
  marks = parts.char_list().count(c => unicode.category(c) == :nonspacing_mark)
  base = if parts[0] < 0x80 { measure_ascii(parts[0]) } else { estimate(grapheme) }
  Extent {
    ..base,
    ascent: base.ascent + marks * mark_height,
    descent: base.descent + marks * mark_height,
  }
}

fn measure_ascii(letter: u8) -> Extent {
  Extent {
    width: width_of(letter),
    ascent: if "acegmnopqrsuvwxyz- ".has(letter) { 550 } else { 740 },
    descent: if "gjpqyQ,;()[]\{}|_@$".has(letter) { 220 } else { 20 },
  }
}

// There's no table for other letters. This errs on the tall side.
fn estimate(grapheme: Str) -> Extent {
  Extent { width: 600 * max(unicode.display_width(grapheme), 1), ascent: 900, descent: 300 }
}

const widths: List<(Text, Size)> = [
  ("'", 238),
  (" ,./\\|Iijl", 278),
  ("!()-:;[]`ft", 333),
  ("*\{}r", 389),
  ("\"z", 500),
  ("#$0123456789_Jaceksvxy", 556),
  ("+<=>^~", 584),
  ("?FLTZbdghnopqu", 611),
  ("EPSVXY", 667),
  ("&ABCDHKNRU", 722),
  ("GOQw", 778),
  ("M", 833),
  ("%m", 889),
  ("@W", 944),
]

// A control character is shown as a space.
fn width_of(letter: u8) -> Size {
  for (letters, width) in widths {
    if letters.has(letter) { return width }
  }

  278
}

test "narrow letters take less room than wide ones" {
  expect (measure("ill").width, measure("mow").width) == (834, 2278)
  expect measure("cliché").width == measure("cliche").width
  expect measure("本").width > measure("б").width
}

test "a word is as tall as its letters" {
  expect measure("rare") == Extent { width: 1890, ascent: 550, descent: 20 }
  expect measure("plot").at_size(10) == Extent { width: 19, ascent: 8, descent: 3 }
}

test "each stacked accent makes a word taller" {
  expect ["a", "á", "á\u{302}\u{303}"].map(word => measure(word).ascent) == [550, 780, 1240]
}

test "every printable ASCII character is in the table once" {
  letter = u8(each(0x20..0x7f))
  expect widths.count(((letters, _)) => letters.has(letter)) == 1
}

test "any text that isn't empty takes some room" (text: Text) {
  expect (measure(text).width > 0) == not text.is_empty()
}
