// Returns the words, with a bar for each mark.
fn shown(review: Str) -> Text {
  split(review).map(word => if word.role == :mark { "|" } else { word.spelling[..] }).join(" ")
}

expect shown("") == ""
expect shown("?! … 🙂") == ""
expect shown("WARM,  funny\tand wise.\nRead it\nnow") == "warm | funny and wise | read it | now"
expect shown("A page-turner--I couldn’t stop - ever") == "a page-turner | i couldn't stop | ever"
expect shown("'The sisters' house'") == "the sisters house"
expect shown("Cliche\u{301} ﬁnale, beau\u{ad}tiful") == "cliché finale | beautiful"

expect shown("3.5/5, ４½ or 1,000. Book 2.Dull,3. 4.")
  == "3.5/5 | 4½ or 1,000 | book 2 | dull | 3 | 4"

expect shown("Отличная книга! अच्छी किताब") == "отличная книга | अच्छी किताब"

test "an apostrophe after a final s is a possessive only before spaces and another word" {
  expect spelled(split("The SISTERS’ \t1990s' house, James'")) == "the sisters' 1990s' house james"
  expect spelled(split("James' prose")[..1]) == "james"
  expect shown("James{each("'\n", "' \n ", "', ", "' (", " ' ", "'' ", "'-", "\" ")}prose")
    == "james | prose"
  expect shown("Marit' prose") == "marit | prose"
}

test "a number isn't a term by itself" {
  expect split("300 pages").map(word => word.role) == [Role.filler, Role.content]
}

// The curly quotes, the accent keys, the prime, and their modifier and full-width forms.
const apostrophes = "\u{2019}\u{2018}\u{201b}\u{b4}`\u{2032}\u{2bc}\u{ff07}\u{ff40}"

table Keystroke | text: Str {
  apostrophe    | "'"
  space         | " "
  word          | "marit"
  contraction   | "wasn't"
}

test "a review reads the same, whichever key stood in for the apostrophe" (keys: [Keystroke]) {
  review = keys.map(key => key.text).join("")
  expect shown(review.replace("'", "{each(apostrophes.char_list())}")) == shown(review)
}

test "no word is empty or holds a space" (review: Text) {
  expect split(review).all(word => not word.spelling.is_empty() and not word.spelling.has(' '))
}

test "a mark has a word on each side" (review: Text) {
  found = split(review)
  for at, word in found {
    if word.role == :mark {
      expect 0 < at < found.size - 1 and found[at + 1].role != :mark
    }
  }
}

test "a mark is all that's between two words, but for the spaces" {
  expect split("(Mr. & Mrs.\nLee - 5!)").map(word => word.spelling)
    == ["mr", ".&", "mrs", ".\n", "lee", "-", "5"]
}
