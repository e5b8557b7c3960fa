// Finds the terms in two groups' reviews, and counts the reviews that use each.
import unicode
import ./keys
import ./lean { Lean, Share, full_lean }
import ./phrases { Usage }
import ./pieces
import ./tally { Tally }
import ./term_list { TermList }
import ./words { Word }

pub data Term {
  key: Text,    // What all of its variants share.
  label: Text,  // The list's first wording, or else the variant that the most reviews use.
  left: Size,   // How many of the left group's reviews use it.
  right: Size,
  lean: Lean,
  wordings: Set<Text> = Set(),  // Those of the list's wordings that were counted for it.
}

pub fn Term.reviews(self) -> Int { @left + @right }

// One occurrence of a term in a review.
data Mention { key: Text, spelling: Text, wordings: List<Text> = [] }

spec fn has_key(review: [Mention], key: Str) -> Bool { review.any(mention => mention.key == key) }

spec fn has_spelling(review: [Mention], key: Str, spelling: Str) -> Bool {
  review.any(mention => mention.key == key and mention.spelling == spelling)
}

// A review counts once, however many of its mentions have the key.
spec fn reviews_using(reviews: [List<Mention>], key: Str) -> Int {
  reviews.count(review => has_key(review, key))
}

// The term leans toward the group with the larger share, and is even only if the shares are equal.
pub spec fn leans_by_its_counts(term: Term, left_size: Int, right_size: Int) -> Bool {
  term.lean.sign() == (term.right * left_size - term.left * right_size).sign()
}

// A term that n reviews use leans by n / (n + 2) at most, rounded up.
spec fn is_tempered(term: Term) -> Bool {
  (term.lean.abs() - 1) * (term.left + term.right + 2) < full_lean * (term.left + term.right)
}

pub spec fn is_most_used_first(terms: [Term]) -> Bool {
  every i in 0..terms.size {
    every j in 0..i {
      terms[j].left + terms[j].right >= terms[i].left + terms[i].right
    }
  }
}

spec fn has_no_repeats(terms: [Term]) -> Bool {
  every i in 0..terms.size {
    every j in 0..i { terms[j].key != terms[i].key }
  }
}

// Returns every term, with the most used first.
pub fn count(
  left_reviews: [Text],
  right_reviews: [Text],
  list: TermList = TermList(),
) -> List<Term> {
  require not left_reviews.is_empty() and not right_reviews.is_empty()

  spec said = mentions_by_review(left_reviews, right_reviews, list)

  // A term's counts are the numbers of each group's reviews that mention it.
  claim every term in result {
    term.left == reviews_using(said[..left_reviews.size], term.key)
      and term.right == reviews_using(said[left_reviews.size..], term.key)
  }

  // Whatever is mentioned is a term, and only one. Each term is shown as some mention spells it.
  claim every review in said {
    every mention in review { result.any(term => term.key == mention.key) }
  }

  claim has_no_repeats(result)

  claim every term in result {
    any review in said { has_spelling(review, term.key, term.label) }
  }

  claim every term in result {
    leans_by_its_counts(term, left_reviews.size, right_reviews.size) and is_tempered(term)
  }

  claim is_most_used_first(result)

  mentioned = mentions_by_review(left_reviews, right_reviews, list)
  left = tally_keys(mentioned[..left_reviews.size])
  right = tally_keys(mentioned[left_reviews.size..])
  wordings = wordings_by_key(mentioned)
  terms = labels(mentioned).entry_list().map(entry => {
    Term {
      ..term_of(entry.key, entry.value, left, right),
      wordings: wordings.get(entry.key) else Set(),
    }
  })

  terms.sorted_by(term => (-term.reviews(), unicode.lower(term.label)))
}

// Drops the terms that too few reviews use, and those that an ignored word or phrase would count
// for.
pub fn select(
  terms: [Term],
  min_reviews: Int,
  ignored: [Text],
  list: TermList = TermList(),
) -> List<Term> {
  claim every term in result { terms.has(term) and term.reviews() >= min_reviews }
  claim every term in terms {
    if term.reviews() >= min_reviews { result.has(term) != keys_of(ignored, list).has(term.key) }
  }

  claim if is_most_used_first(terms) { is_most_used_first(result) }
  claim if has_no_repeats(terms) { has_no_repeats(result) }

  ignored_keys = keys_of(ignored, list)
  terms.filter(term => term.reviews() >= min_reviews and not ignored_keys.has(term.key))
}

// Returns the ignored words and phrases that would count for none of the terms, in order.
pub fn unmatched(terms: [Term], ignored: [Text], list: TermList) -> List<Text> {
  ignored.filter(text => {
    key = key_of_text(text, list) else return true
    not terms.any(term => term.key == key)
  })
}

// An ignored text is reported if it would drop no term, and only then.
pub proof fn drops_a_term_or_is_reported(
  terms: [Term],
  ignored: [Text],
  text: Text,
  list: TermList,
) {
  require ignored.has(text)

  claim if unmatched(terms, ignored, list) returns reported {
    if select(terms, 0, [text], list) returns kept {
      reported.has(text) == every term in terms { kept.has(term) }
    }
  }
}

// Returns the list's wordings that were counted for none of the terms, in order.
pub fn unused_wordings(terms: [Term], list: TermList) -> List<Text> {
  var used = Set<Text>()
  for term in terms { used.add_all(term.wordings) }
  list.wordings.keys().filter(wording => not used.has(wording))
}

fn keys_of(texts: [Text], list: TermList) -> List<Text> {
  texts.filter_map(text => key_of_text(text, list))
}

// Returns none if the text has no words.
fn key_of_text(text: Str, list: TermList) -> Text? {
  run = words.without_marks(words.split(text))
  if run.is_empty() { none } else { mention_in(run, list).key }
}

fn term_of(key: Str, label: Str, left: Tally, right: Tally) -> Term {
  claim result.key == key and result.label == label
  claim result.left == left.count(key) and result.right == right.count(key)
  claim leans_by_its_counts(result, left.reviews, right.reviews) and is_tempered(result)

  left_share = Share { used: left.count(key), reviews: left.reviews }
  right_share = Share { used: right.count(key), reviews: right.reviews }
  Term {
    key,
    label,
    left: left_share.used,
    right: right_share.used,
    lean: lean.of_shares(left_share, right_share),
  }
}

// Returns the mentions in each of the left group's reviews, and then in each of the right's.
fn mentions_by_review(
  left_reviews: [Text],
  right_reviews: [Text],
  list: TermList,
) -> List<List<Mention>> {
  spec parsed = words_by_review(left_reviews, right_reviews)
  claim result.size == parsed.size
  claim every at, review in parsed { result[at] == mentions(review, Usage.of(parsed), list) }

  reviews = words_by_review(left_reviews, right_reviews)
  usage = Usage.of(reviews)
  reviews.map(review => mentions(review, usage, list))
}

fn words_by_review(left_reviews: [Text], right_reviews: [Text]) -> List<List<Word>> {
  claim result.size == left_reviews.size + right_reviews.size
  claim every at, review in left_reviews { result[at] == words.split(review) }
  claim every at, review in right_reviews { result[left_reviews.size + at] == words.split(review) }

  (left_reviews + right_reviews).map(review => words.split(review))
}

fn mentions(review: [Word], usage: Usage, list: TermList) -> List<Mention> {
  // Only a whole piece is a mention, so a word inside a phrase or a negated term isn't one.
  claim every mention in result {
    any span in pieces.cut(review, usage, list.matches(review)) {
      mention_of(review[span.start..span.end], list) == mention
    }
  }

  claim every span in pieces.cut(review, usage, list.matches(review)) {
    if mention_of(review[span.start..span.end], list) is some(mention) { result.has(mention) }
  }

  var found = List<Mention>()
  for span in pieces.cut(review, usage, list.matches(review)) {
    if mention_of(review[span.start..span.end], list) is some(mention) { found.push(mention) }
  }

  found
}

fn mention_of(piece: [Word], list: TermList) -> Mention? {
  claim (result is not none) == any word in piece { word.role == :content }
  claim if result is some(mention) {
    mention.key == (list.find(piece)?.key else keys.of_term(piece))
  }

  if not words.has_content(piece) { return none }
  mention_in(piece, list)
}

fn mention_in(piece: [Word], list: TermList) -> Mention {
  spelling = words.spelled(piece)
  listing = list.find(piece) else return Mention { key: keys.of_term(piece), spelling }
  Mention { key: listing.key, spelling: listing.label else spelling, wordings: listing.wordings }
}

fn tally_keys(reviews: [List<Mention>]) -> Tally {
  claim result.reviews == reviews.size
  claim every key: Text { result.count(key) == reviews_using(reviews, key) }

  var tally = Tally()
  for review in reviews { tally.add_review(review.map(mention => mention.key)) }
  tally
}

fn wordings_by_key(reviews: [List<Mention>]) -> Map<Text, Set<Text>> {
  var found = Map<Text, Set<Text>>()
  for review in reviews {
    for mention in review {
      for wording in mention.wordings { found.get_or_insert(mention.key, Set()).add(wording) }
    }
  }

  found
}

// Returns the label for each key. A tie goes to the shorter spelling.
fn labels(reviews: [List<Mention>]) -> Map<Text, Text> {
  claim every review in reviews {
    every mention in review { result.has(mention.key) }
  }

  claim every key, spelling in result {
    any review in reviews { has_spelling(review, key, spelling) }
  }

  var spellings = Tally()
  for review in reviews {
    spellings.add_review(review.map(mention => mention.spelling))
  }

  var best = Map<Text, Text>()
  for review in reviews {
    for mention in review {
      edit label = best.get_or_insert(mention.key, mention.spelling)
      if rank(mention.spelling, spellings) < rank(label, spellings) { label = mention.spelling }
    }
  }

  best
}

fn rank(spelling: Str, spellings: Tally) -> (Int, Int, Str) {
  (-spellings.count(spelling), spelling.size, spelling)
}
