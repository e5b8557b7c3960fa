// The width, ascent and descent of each ASCII character that a term can have. They were read from
// Liberation Sans Bold, which matches bold Helvetica, and not from letters.stet.
const real_glyphs: List<(Text, Size, Size, Size)> = [
  ("a", 556, 538, 10),
  ("b", 611, 725, 10),
  ("c", 556, 538, 10),
  ("d", 611, 725, 10),
  ("e", 556, 538, 10),
  ("f", 333, 725, 0),
  ("g", 611, 539, 212),
  ("h", 611, 725, 0),
  ("i", 278, 725, 0),
  ("j", 278, 725, 208),
  ("k", 556, 725, 0),
  ("l", 278, 725, 0),
  ("m", 889, 539, 0),
  ("n", 611, 539, 0),
  ("o", 611, 538, 10),
  ("p", 611, 540, 208),
  ("q", 611, 539, 208),
  ("r", 389, 539, 0),
  ("s", 556, 539, 10),
  ("t", 333, 652, 9),
  ("u", 611, 528, 10),
  ("v", 556, 528, 0),
  ("w", 778, 528, 0),
  ("x", 556, 528, 0),
  ("y", 556, 528, 208),
  ("z", 500, 528, 0),
  ("0", 556, 698, 10),
  ("1", 556, 688, 0),
  ("2", 556, 698, 0),
  ("3", 556, 698, 11),
  ("4", 556, 688, 0),
  ("5", 556, 688, 10),
  ("6", 556, 698, 10),
  ("7", 556, 688, 0),
  ("8", 556, 698, 10),
  ("9", 556, 698, 10),
  (" ", 278, 0, 0),
  ("-", 333, 319, 0),
  (".", 278, 149, 0),
  (",", 278, 149, 155),
  ("/", 278, 725, 20),
  ("'", 238, 688, 0),
]

test "a letter is as wide as in the real font, and no taller than it's measured" {
  for (letter, width, ascent, descent) in real_glyphs {
    extent = measure(letter)
    expect (letter, extent.width) == (letter, width)
    expect (letter, extent.ascent >= ascent, extent.descent >= descent) == (letter, true, true)
  }
}
