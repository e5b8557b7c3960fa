// Finds the compounds, which are the sets of words that any review hyphenates, however each review
// types them.
import ./keys
import ./ratings { is_top_of_scale }
import ./spans { Span }
import ./words { Word }

// The first parts of one or more compounds.
data Prefix {
  longer: Map<Text, Int> = Map(),  // For the key of each next part, where that prefix is.
  is_compound: Bool = false,
  parts: Int = 0,    // How many parts the compound has.
  reviews: Int = 0,  // How many reviews use the compound.
}

// The first prefix is the empty one.
pub type Compounds { prefixes: List<Prefix> }

pub fn Compounds.of(reviews: [List<Word>]) -> Compounds {
  var compounds = Compounds { prefixes: [Prefix {}] }
  for review in reviews {
    for word in review {
      if word.role != :mark and word.spelling.has('-') { compounds.add(word) }
    }
  }

  for review in reviews {
    for at in Set.of(compounds.uses(review).map(use => use.prefix)) {
      compounds.prefixes[at].reviews += 1
    }
  }

  compounds
}

fn Compounds.add(edit self, hyphenated: Word) {
  var at = 0
  for part in keys.parts(hyphenated.key) {
    if not @prefixes[at].longer.has(part) {
      @prefixes[at].longer[part] = @prefixes.size
      @prefixes.push(Prefix {})
    }

    at = @prefixes[at].longer[part]
  }

  @prefixes[at].is_compound = true
  @prefixes[at].parts = keys.part_count(hyphenated.key)
}

// Returns the prefix that this word makes of another, or none if no compound goes on that way.
fn Compounds.extended(self, prefix: Int, word: Word) -> Int? {
  if word.role == :mark { return none }
  var at = prefix
  for part in keys.parts(word.key) { at = try @prefixes[at].longer.get(part) }
  at
}

data Use { span: Span, prefix: Int }

// Small words alone don't count for a compound, and nor do words that start at the top of a scale.
fn Compounds.uses(self, review: [Word]) -> List<Use> {
  claim every use in result { 0 <= use.span.start and use.span.end <= review.size }
  claim every use in result { not is_top_of_scale(review, use.span.start) }

  var found = List<Use>()
  for start in 0..review.size {
    if is_top_of_scale(review, start) { continue }
    var prefix = 0
    for end in start + 1..=review.size {
      prefix = @extended(prefix, review[end - 1]) else break
      if @prefixes[prefix].is_compound and words.has_content(review[start..end]) {
        found.push(Use { span: Span { start, end }, prefix })
      }
    }
  }

  found
}

// Returns each place where the review has a compound: the longest first, then the most used, and
// then the earliest.
pub fn Compounds.matches(self, review: [Word]) -> List<Span> {
  claim every span in result { 0 <= span.start and span.end <= review.size }
  claim every span in result { not is_top_of_scale(review, span.start) }

  @uses(review)
    .sorted_by(use => (-@prefixes[use.prefix].parts, -@prefixes[use.prefix].reviews))
    .map(use => use.span)
}
