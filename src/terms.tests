import ./counting { counted }

test "a review counts once per term" {
  expect counted(["Dull, dull, DULL.", "The plot is dull"], ["What a plot!"])
    == "dull 2:0, plot 1:1"
}

test "reviews that are all filler have no terms" {
  expect counted(["It was."], ["So is this, 100%"]) == ""
}

test "a term's lean goes by the sizes of the groups" {
  expect count(["Warm"], ["Warm", "Warm", "So", "So"]).map(term => term.lean) == [-125]
}

test "variants are one term, under the spelling that the most reviews use" {
  expect counted(["Bored, bored, bored.", "Boring!"], ["Boring. It bores me"]) == "boring 2:1"
  expect counted(["The stories"], ["The story"]) == "story 1:1"
}

// There are only a few, so that they repeat and form phrases.
table Token | text: Str {
  slow      | " slow"
  burn      | " burn"
  plot      | " plot"
  of        | " of"
  too       | " too"
  up        | " up"
  was       | " was"
  never     | " never"
  stop      | "."
}

fn review_of(tokens: [Token]) -> Text { tokens.map(token => token.text).join("") }

// A group with no reviews is refused when the file is read.
type Drafts = List<List<Token>> where not it.is_empty()

test "repeating what a review says changes nothing" (left: Drafts, right: Drafts) {
  once = left.map(tokens => review_of(tokens))
  others = right.map(tokens => review_of(tokens))
  expect count(once.map(review => "{review}. {review}"), others) == count(once, others)
}

test "the order of the reviews changes nothing" (left: Drafts, right: Drafts) {
  first = left.map(tokens => review_of(tokens))
  second = right.map(tokens => review_of(tokens))
  expect count(first.reversed(), second.reversed()) == count(first, second)
}

test "each occurrence of a word is in exactly one term" (drafts: [List<Token>]) {
  reviews = drafts.map(tokens => words.split(review_of(tokens)))
  usage = Usage.of(reviews)
  for at, review in reviews {
    spelled = mentions(review, usage, TermList()).map(mention => mention.spelling).join(" ")
    for token in [Token.slow, Token.burn, Token.plot] {
      expect spelled.count(token.name) == drafts[at].count(other => other == token)
    }
  }
}
