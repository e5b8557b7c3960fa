// Numbers in a term, and the top of a scale.
import server/scenarios { CommandResult, run_command }
import ./command { with_tool }
import ./counting { counted }
import ./terms { count }

// A number is one word.

test "a low rating isn't a vote for five stars" {
  expect counted(["5-star", "5 stars"], ["2.5 stars", "1/5 stars", "A 1.5-star"])
    == "5-star 2:0, stars 0:2, 1.5-star 0:1"
}

test "a number in a term is shown whole" {
  expect counted(["1,000-page"], ["4½-star"]) == "1,000-page 1:0, 4½-star 0:1"
}

// There are only a few, so that one number is often the start or the end of another.
type Digit = Int where 1 <= it <= 2

table Joint | text: Str {
  nothing   | ""
  point     | "."
  comma     | ","
  slash     | "/"
  en_dash   | "–"
}

table Fraction | text: Str {
  whole        | ""
  half         | "½"
  third        | "⅓"
}

data Rating { first: Digit, rest: List<(Joint, Digit)>, fraction: Fraction }

fn Rating.text(self) -> Text {
  rest = @rest.map(((joint, digit)) => "{joint.text}{digit}").join("")
  "{@first}{rest}{@fraction.text}"
}

test "a rating is shown as it's written, and counts only for itself" (a: Rating, b: Rating) {
  terms = count(["{a.text()}-star"], ["{b.text()} stars"])
  expect terms.filter(term => term.left > 0).map(term => (term.label, term.right))
    == [("{a.text()}-star", if a.text() == b.text() { 1 } else { 0 })]
}

// A number straight after "out of" begins no term.

test "the top of a scale isn't a rating" with scenarios {
  input = """
    group,review
    admirers,Five stars.
    admirers,Five stars.
    admirers,Five stars.
    doubters,Two out of five stars.
    doubters,One out of five stars.
    """

  stdout = """
    term        reviews  admirers  doubters    lean
    five stars        3         3         0  -0.375
    stars             2         0         2   0.375

    """

  with_tool(() => {
    expect run_command("--table", input: input) == CommandResult { stdout }
  })
}

test "the top of a scale isn't a rating in figures, even if that was hyphenated" with scenarios {
  input = """
    group,review
    admirers,A 5-star plot.
    admirers,5-star.
    admirers,5 stars!
    doubters,2 out of 5 stars.
    doubters,2.5 out of 5 stars.
    """

  stdout = """
    term    reviews  admirers  doubters    lean
    5-star        3         3         0  -0.375
    stars         2         0         2   0.375

    """

  with_tool(() => {
    expect run_command("--table", input: input) == CommandResult { stdout }
  })
}

test "the top of a scale doesn't help to make a phrase, but other numbers do" with scenarios {
  input = """
    group,review
    admirers,Five stars.
    admirers,Two sisters.
    admirers,A story of two sisters.
    doubters,Two out of five stars.
    doubters,One out of five stars.
    doubters,Out of. Two sisters.
    """

  stdout = """
    term         reviews  admirers  doubters    lean
    stars              3         1         2   0.143
    two sisters        3         2         1  -0.143
    story              1         1         0  -0.200

    """

  with_tool(() => {
    expect run_command("--table --min-reviews 1", input: input) == CommandResult { stdout }
  })
}

const number_words = "one two three four five six seven eight nine ten"

// The admirers make the top mark a phrase, by a hyphen or by repeating it.
fn expect_no_top_mark(given: Str, top: Str) {
  praise = each("{top}-stars", "{top} stars")
  review = "{each("", "{given} ", "Not {given} ")}{each("out of", "OUT\tOf")} {top} stars"
  expect counted([praise, praise, praise], [review]) == counted([praise, praise, praise], ["Stars"])
}

test "a rating in words doesn't count for the top of its scale" {
  top = each(number_words.words().list())
  expect_no_top_mark(each("one", top), top)
}

test "a rating in figures doesn't count for the top of its scale" (given: Rating, top: Rating) {
  expect_no_top_mark(given.text(), top.text())
}

test "the words after the top of a scale may be a phrase" {
  expect counted(["Five-gold-stars. Gold-stars"], ["One out of five gold stars"])
    == "gold stars 1:1, five-gold-stars 1:0"
}

test "a number is the top of a scale even if \"out\" ends a phrase" {
  expect counted(["Five-star. Ran-out"], ["I ran out of five stars"])
    == "ran out 1:1, five-star 1:0, stars 0:1"
}

test "a number after anything but \"out of\" may begin a phrase" {
  lead = each(
    "of",
    "out",
    "so of",
    "out to",
    "outs of",
    "out-of",
    "out, of",
    "out of:",
    "out of\n",
    "out of the",
  )
  number = each("five", "5")
  terms = count(["{number}-star"], ["{lead} {number} stars"])
  expect terms.any(term => (term.label, term.left, term.right) == ("{number}-star", 1, 1))
}

test "a word that isn't a number may begin a phrase, even after \"out of\"" {
  phrase = each("eleven stars", "5th gear", "too long", "five-star hotels", "4-5 stars")
  terms = count([phrase.replace(" ", "-")], ["Out of {phrase}"])
  expect terms.map(term => (term.left, term.right)) == [(1, 1)]
}
