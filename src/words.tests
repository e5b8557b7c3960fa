// Returns the words, with a bar between clauses.
fn split(review: Str) -> Text {
  clauses(review).map(clause => clause.map(word => word.spelling).join(" ")).join(" | ")
}

expect split("") == ""
expect split("?! … 🙂") == ""
expect split("WARM,  funny\tand wise.\nRead it\nnow") == "warm | funny and wise | read it | now"
expect split("A page-turner--I couldn’t stop - ever") == "a page-turner | i couldn't stop | ever"
expect split("'The sisters' house'") == "the sisters | house"
expect split("Cliche\u{301} ﬁnale, beau\u{ad}tiful") == "cliché finale | beautiful"

expect split("3.5/5, ４½ or 1,000. Book 2.Dull,3. 4.")
  == "3.5/5 | 4½ or 1,000 | book 2 | dull | 3 | 4"

expect split("Отличная книга! अच्छी किताब") == "отличная книга | अच्छी किताब"

test "a number isn't a term by itself" {
  expect clauses("300 pages")[0].map(word => word.role) == [Role.filler, Role.content]
}

// The curly quotes, the accent keys, the prime, and their modifier and full-width forms.
const apostrophes = "\u{2019}\u{2018}\u{201b}\u{b4}`\u{2032}\u{2bc}\u{ff07}\u{ff40}"

table Keystroke | text: Str {
  apostrophe    | "'"
  space         | " "
  word          | "marit"
  contraction   | "wasn't"
}

test "a review reads the same, whichever key stood in for the apostrophe" (keys: [Keystroke]) {
  review = keys.map(key => key.text).join("")
  expect split(review.replace("'", "{each(apostrophes.char_list())}")) == split(review)
}

test "no word is empty or holds a space" (review: Text) {
  for clause in clauses(review) {
    expect not clause.is_empty()
    expect clause.all(word => not word.spelling.is_empty() and not word.spelling.has(' '))
  }
}
