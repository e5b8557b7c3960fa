// Finds the terms in two groups' reviews, and counts the reviews that use each.
import ./lean { Lean, Share }
import ./phrases { Usage }
import ./tally { Tally }
import ./words { Clause }

pub data Term {
  key: Text,    // What all of its variants share.
  label: Text,  // The variant that the most reviews use.
  left: Size,   // How many of the left group's reviews use it.
  right: Size,
  lean: Lean,
}

pub fn Term.reviews(self) -> Int { @left + @right }

// One occurrence of a term in a review.
data Mention { key: Text, spelling: Text }

// Returns every term, with the most used first.
pub fn count(left_reviews: [Text], right_reviews: [Text]) -> List<Term> {
  require not left_reviews.is_empty() and not right_reviews.is_empty()

  reviews = (left_reviews + right_reviews).map(review => words.clauses(review))
  usage = Usage.of(reviews)
  mentioned = reviews.map(review => mentions(review, usage))
  left = tally_keys(mentioned[..left_reviews.size])
  right = tally_keys(mentioned[left_reviews.size..])
  terms = labels(mentioned).map((key, label) => term_of(key, label, left, right))
  terms.sorted_by(term => (-term.reviews(), term.label[..]))
}

// Drops the terms that too few reviews use, and those that are variants of an ignored word or
// phrase.
pub fn select(terms: [Term], min_reviews: Int, ignored: [Text]) -> List<Term> {
  ignored_keys = ignored
    .map(text => words.clauses(text).flat_map(clause => clause))
    .filter(run => not run.is_empty())
    .map(run => phrases.key_of(run))
  terms.filter(term => term.reviews() >= min_reviews and not ignored_keys.has(term.key))
}

fn term_of(key: Str, label: Str, left: Tally, right: Tally) -> Term {
  left_share = Share { used: left.count(key), reviews: left.reviews }
  right_share = Share { used: right.count(key), reviews: right.reviews }
  Term {
    key,
    label,
    left: left_share.used,
    right: right_share.used,
    lean: lean.of_shares(left_share, right_share),
  }
}

fn mentions(review: [Clause], usage: Usage) -> List<Mention> {
  var found = List<Mention>()
  for clause in review {
    for span in usage.cut(clause) {
      piece = clause[span.start..span.end]
      if not phrases.has_content(piece) { continue }
      spelling = piece.map(word => word.spelling).join(" ")
      found.push(Mention { key: phrases.key_of(piece), spelling })
    }
  }

  found
}

fn tally_keys(reviews: [List<Mention>]) -> Tally {
  var tally = Tally()
  for review in reviews { tally.add_review(review.map(mention => mention.key)) }
  tally
}

// Returns the label for each key. A tie goes to the shorter spelling.
fn labels(reviews: [List<Mention>]) -> Map<Text, Text> {
  var spellings = Tally()
  for review in reviews {
    spellings.add_review(review.map(mention => mention.spelling))
  }

  var best = Map<Text, Text>()
  for review in reviews {
    for mention in review {
      edit label = best.get_or_insert(mention.key, mention.spelling)
      if rank(mention.spelling, spellings) < rank(label, spellings) { label = mention.spelling }
    }
  }

  best
}

fn rank(spelling: Str, spellings: Tally) -> (Int, Int, Str) {
  (-spellings.count(spelling), spelling.size, spelling)
}
