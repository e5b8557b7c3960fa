// Finds the terms in two groups' reviews, and counts the reviews that use each.
import ./tally { Tally }
import ./words

pub data Term {
  key: Text,    // What all of its variants share.
  label: Text,  // The variant that the most reviews use.
  left: Size,   // How many of the left group's reviews use it.
  right: Size,
}

pub fn Term.reviews(self) -> Int { @left + @right }

// One occurrence of a term in a review.
data Mention { key: Text, spelling: Text }

// Returns every term, with the most used first.
pub fn count(left_reviews: [Text], right_reviews: [Text]) -> List<Term> {
  left_mentions = left_reviews.map(review => mentions(review))
  right_mentions = right_reviews.map(review => mentions(review))
  left = tally_keys(left_mentions)
  right = tally_keys(right_mentions)
  terms = labels(left_mentions + right_mentions).map((key, label) => {
    Term { key, label, left: left.count(key), right: right.count(key) }
  })

  terms.sorted_by(term => (-term.reviews(), term.label[..]))
}

fn mentions(review: Str) -> List<Mention> {
  words.clauses(review)
    .flat_map(clause => clause.filter(word => word.role == :content))
    .map(word => Mention { key: word.key, spelling: word.spelling })
}

fn tally_keys(reviews: [List<Mention>]) -> Tally {
  var tally = Tally()
  for review in reviews { tally.add_review(review.map(mention => mention.key)) }
  tally
}

// Returns the label for each key. A tie goes to the shorter spelling.
fn labels(reviews: [List<Mention>]) -> Map<Text, Text> {
  var spellings = Tally()
  for review in reviews {
    spellings.add_review(review.map(mention => mention.spelling))
  }

  var best = Map<Text, Text>()
  for review in reviews {
    for mention in review {
      edit label = best.get_or_insert(mention.key, mention.spelling)
      if rank(mention.spelling, spellings) < rank(label, spellings) { label = mention.spelling }
    }
  }

  best
}

fn rank(spelling: Str, spellings: Tally) -> (Int, Int, Str) {
  (-spellings.count(spelling), spelling.size, spelling)
}
