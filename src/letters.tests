// The width, ascent and descent of each ASCII character that a term can have. They were read from
// Liberation Sans Bold, which matches bold Helvetica, and not from letters.stet. Three marks are
// left out, whose sizes are only close: " and @ in width, and $ by two thousandths in height.
const real_glyphs: List<(Text, Size, Size, Size)> = [
  ("a", 556, 538, 10),
  ("b", 611, 725, 10),
  ("c", 556, 538, 10),
  ("d", 611, 725, 10),
  ("e", 556, 538, 10),
  ("f", 333, 725, 0),
  ("g", 611, 539, 212),
  ("h", 611, 725, 0),
  ("i", 278, 725, 0),
  ("j", 278, 725, 208),
  ("k", 556, 725, 0),
  ("l", 278, 725, 0),
  ("m", 889, 539, 0),
  ("n", 611, 539, 0),
  ("o", 611, 538, 10),
  ("p", 611, 540, 208),
  ("q", 611, 539, 208),
  ("r", 389, 539, 0),
  ("s", 556, 539, 10),
  ("t", 333, 652, 9),
  ("u", 611, 528, 10),
  ("v", 556, 528, 0),
  ("w", 778, 528, 0),
  ("x", 556, 528, 0),
  ("y", 556, 528, 208),
  ("z", 500, 528, 0),
  ("0", 556, 698, 10),
  ("1", 556, 688, 0),
  ("2", 556, 698, 0),
  ("3", 556, 698, 11),
  ("4", 556, 688, 0),
  ("5", 556, 688, 10),
  ("6", 556, 698, 10),
  ("7", 556, 688, 0),
  ("8", 556, 698, 10),
  ("9", 556, 698, 10),
  (" ", 278, 0, 0),
  ("-", 333, 319, 0),
  (".", 278, 149, 0),
  (",", 278, 149, 155),
  ("/", 278, 725, 20),
  ("'", 238, 688, 0),
  ("A", 722, 688, 0),
  ("B", 722, 688, 0),
  ("C", 722, 698, 10),
  ("D", 722, 688, 0),
  ("E", 667, 688, 0),
  ("F", 611, 688, 0),
  ("G", 778, 698, 10),
  ("H", 722, 688, 0),
  ("I", 278, 688, 0),
  ("J", 556, 688, 10),
  ("K", 722, 688, 0),
  ("L", 611, 688, 0),
  ("M", 833, 688, 0),
  ("N", 722, 688, 0),
  ("O", 778, 698, 10),
  ("P", 667, 688, 0),
  ("Q", 778, 698, 197),
  ("R", 722, 688, 0),
  ("S", 667, 698, 10),
  ("T", 611, 688, 0),
  ("U", 722, 688, 10),
  ("V", 667, 688, 0),
  ("W", 944, 688, 0),
  ("X", 667, 688, 0),
  ("Y", 667, 688, 0),
  ("Z", 611, 688, 0),
  ("!", 333, 688, 0),
  ("#", 556, 681, 0),
  ("%", 889, 696, 8),
  ("&", 722, 692, 10),
  ("(", 333, 725, 208),
  (")", 333, 725, 208),
  ("*", 389, 688, 0),
  ("+", 584, 586, 0),
  (":", 333, 505, 0),
  (";", 333, 505, 155),
  ("<", 584, 600, 0),
  ("=", 584, 520, 0),
  (">", 584, 600, 0),
  ("?", 611, 698, 0),
  ("[", 333, 725, 208),
  ("\\", 278, 725, 20),
  ("]", 333, 725, 208),
  ("^", 584, 688, 0),
  ("_", 556, 0, 122),
  ("`", 333, 733, 0),
  ("\{", 389, 725, 208),
  ("}", 389, 725, 208),
  ("~", 584, 410, 0),
]

test "a letter is as wide as in the real font, and no taller than it's measured" {
  for (letter, width, ascent, descent) in real_glyphs {
    extent = measure(letter)
    expect (letter, extent.width) == (letter, width)
    expect (letter, extent.ascent >= ascent, extent.descent >= descent) == (letter, true, true)
  }
}
