import ./counting { counted }
import ./denials { Denial, Subject }

test "a review counts once per term" {
  expect counted(["Dull, dull, DULL.", "The plot is dull"], ["What a plot!"])
    == "dull 2:0, plot 1:1"
}

test "reviews that are all filler have no terms" {
  expect counted(["It was."], ["So is this, 100%"]) == ""
}

test "a term's lean goes by the sizes of the groups" {
  expect count(["Warm"], ["Warm", "Warm", "So", "So"]).map(term => term.lean) == [-125]
}

test "variants are one term, under the spelling that the most reviews use" {
  expect counted(["Bored, bored, bored.", "Boring!"], ["Boring. It bores me"]) == "boring 2:1"
  expect counted(["The stories"], ["The story"]) == "story 1:1"
}

test "a phrase absorbs its words, but only where it occurs" {
  expect counted(["A slow burn.", "Slow burn, slow burn!"], ["The slow burn is slow."])
    == "slow burn 2:1, slow 0:1"
}

test "one review can't make a phrase" {
  expect counted(["Red barn. Red barn. Red barn."], ["."]) == "barn 1:0, red 1:0"
}

test "words that are usually apart aren't a phrase" {
  expect counted(["Great book", "Great book"], ["A book", "A book", "Great", "Great"])
    == "book 2:2, great 2:2"
}

test "a phrase doesn't cross punctuation or a filler word" {
  review = each("Warm, funny", "Warm but funny", "Warm\nfunny")
  expect counted([review, review], [review]) == "funny 2:1, warm 2:1"
}

test "small words can be part of a phrase" {
  expect counted(["It's a waste of time.", "Too long, I gave up"], ["What a waste of time"])
    == "waste of time 1:1, gave 1:0, long 1:0"
  expect counted(["Too long, I gave up"], ["Far, far too long; gave up."])
    == "gave up 1:1, too long 1:1, far 0:1"
  expect counted(["Five stars", "Five stars. Three!"], ["Nothing happens", "Nothing happened"])
    == "five stars 2:0, nothing happens 0:2"
}

test "a phrase's variants are folded, with or without a hyphen" {
  expect counted(["Plot twists", "The plot twist"], ["Plot twists"]) == "plot twists 2:1"
  expect counted(["Well-written", "Well written"], ["It's well written"]) == "well written 2:1"
}

test "of two phrases that overlap, the longer wins, and then the more used" {
  expect counted(["Small town life"], ["Small town life"]) == "small town life 1:1"
  expect counted(["Dark plot-twist", "Dark-plot", "Plot twist"], ["Dark plot twist"])
    == "dark plot twist 1:1, dark-plot 1:0, plot twist 1:0"
  expect counted(["Plot-twist", "Dark-plot", "Plot twist"], ["Dark plot twist"])
    == "plot twist 2:1, dark 0:1, dark-plot 1:0"
}

test "spaced words are in a longer phrase just as the hyphenated word is" {
  expect counted(List.filled(4, "A feel-good story."), List.filled(4, "A feel good story."))
    == "feel good story 4:4"
}

test "a set of spaced words is used by the reviews that hyphenate it and those that don't" {
  admirers: List<Text> = ["Feel-good", "Feel good", "Feel good", "Feel good story"]
  expect counted(admirers, ["Good-story", "Good-story"])
    == "feel good 4:0, good-story 0:2, story 1:0"
}

test "a compound may have any length, and be partly hyphenated or in another variant" {
  typed = each("Blinks and you missed it", "Blink-and you miss-it")
  terms = count(["Blink-and-you-miss-it cameo"], ["{typed} cameos"])
  expect terms.map(term => (term.left, term.right)) == [(1, 1)]
}

test "of two compounds that overlap, the longer wins, and then the earlier of two equals" {
  expect counted(["Dark-plot", "Dark-plot", "Plot-of-joy"], ["Dark plot of joy"])
    == "dark-plot 2:0, plot of joy 1:1, dark 0:1"
  expect counted(["Dark-plot", "Plot-twist"], ["Dark plot twist"])
    == "dark plot 1:1, plot-twist 1:0, twist 0:1"
}

test "a detected phrase doesn't split a compound, however it's typed" {
  compound = each("slow-burn", "slow burn")
  expect counted(["Slow-burn", "Burn love story", "Burn love story"], ["{compound} love story"])
    == "burn love story 2:0, {compound} 1:1, love story 0:1"
}

test "small words alone aren't a compound, even in a longer phrase" {
  expect counted(["One-off story", "One-off story"], ["One off story"])
    == "one-off story 2:0, story 0:1"
}

test "a compound whose first word a negation passes stays whole, even in a longer phrase" {
  expect counted(["My-cup-of-green-tea"], ["Not my cup of green tea"])
    == "my-cup-of-green-tea 1:0, not my cup of green tea 0:1"
  expect counted(["Feel-good story", "Feel-good story"], ["Not a feel good story"])
    == "feel-good story 2:0, not a feel good story 0:1"
}

test "it still wins an overlap there" {
  expect counted(["Too-dark-plot", "Plot-twist"], ["Never too dark plot twist"])
    == "never too dark plot 0:1, plot-twist 1:0, too-dark-plot 1:0, twist 0:1"
}

test "a compound may have a negation that reaches no term, even in a longer phrase" {
  expect counted(["Blue forget-me-not"], ["Blue forget me not"]) == "blue forget me not 1:1"
}

test "a compound takes no negation from a detected phrase that starts inside it" {
  expect counted(
    ["Slow-but-not-well", "Well written", "Well written"],
    ["Slow but not well written"],
  ) == "well written 2:0, not well written 0:1, slow 0:1, slow-but-not-well 1:0"
}

test "one reviewer's hyphens don't take a negation from another's term" {
  expect counted(["Forget-me-not"], ["Forget me not funny"])
    == "forget 0:1, forget-me-not 1:0, not funny 0:1"
  expect counted(["Not-funny-at-all"], ["Not funny. Not funny at all."])
    == "not funny 0:1, not-funny-at-all 1:0"
}

test "a phrase keeps a negation that reaches no term" {
  expect counted(["Forget-me-not"], ["The forget me not was blue"]) == "forget me not 1:1, blue 0:1"
}

// There are only a few, so that they repeat and form phrases.
table Token | text: Str {
  slow      | " slow"
  burn      | " burn"
  plot      | " plot"
  of        | " of"
  too       | " too"
  up        | " up"
  was       | " was"
  never     | " never"
  stop      | "."
}

fn review_of(tokens: [Token]) -> Text { tokens.map(token => token.text).join("") }

// A group with no reviews is refused when the file is read.
type Drafts = List<List<Token>> where not it.is_empty()

test "repeating what a review says changes nothing" (left: Drafts, right: Drafts) {
  once = left.map(tokens => review_of(tokens))
  others = right.map(tokens => review_of(tokens))
  expect count(once.map(review => "{review}. {review}"), others) == count(once, others)
}

test "the order of the reviews changes nothing" (left: Drafts, right: Drafts) {
  first = left.map(tokens => review_of(tokens))
  second = right.map(tokens => review_of(tokens))
  expect count(first.reversed(), second.reversed()) == count(first, second)
}

test "each occurrence of a word is in exactly one term" (drafts: [List<Token>]) {
  reviews = drafts.map(tokens => words.split(review_of(tokens)))
  usage = Usage.of(reviews)
  for at, review in reviews {
    spelled = mentions(review, usage, TermList()).map(mention => mention.spelling).join(" ")
    for token in [Token.slow, Token.burn, Token.plot] {
      expect spelled.count(token.name) == drafts[at].count(other => other == token)
    }
  }
}

test "a negation keeps its term, whatever is hyphenated around it" (denial: Denial) {
  subject = each(Subject.all)
  negated = "{denial.text()} {subject.text}"
  review = "slow but {negated} at all"

  // The negation is the third word, so every one of these runs has it.
  run = review.words().list()[each(0..=2)..].first_items(each(3, 4))
  terms = count([subject.hyphenated(), run.join("-")], [review])
  expect Set.of(terms.filter(term => term.right > 0).map(term => term.label))
    == Set.of(["slow", negated])
}
