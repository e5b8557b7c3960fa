// Finds the terms in two groups' reviews, and counts the reviews that use each.
import ./tally { Tally }
import ./words

pub data Term {
  label: Text,
  left: Size,  // How many of the left group's reviews use it.
  right: Size,
}

pub fn Term.reviews(self) -> Int { @left + @right }

// Returns every term, with the most used first.
pub fn count(left_reviews: [Text], right_reviews: [Text]) -> List<Term> {
  left = tally_terms(left_reviews)
  right = tally_terms(right_reviews)
  keys = Set.of(left.counts.keys() + right.counts.keys())
  terms = keys.map(key => Term { label: key, left: left.count(key), right: right.count(key) })
  terms.sorted_by(term => (-term.reviews(), term.label[..]))
}

fn tally_terms(reviews: [Text]) -> Tally {
  var tally = Tally()
  for review in reviews {
    content = words.clauses(review).flat_map(clause => clause.filter(word => word.role == :content))
    tally.add_review(content.map(word => word.spelling))
  }

  tally
}
