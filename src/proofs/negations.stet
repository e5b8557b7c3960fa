// What the steps of cutting a review tell each other, to prove that a negation keeps its term.
part of negations

// The negation reaches the start of a term, which is a content word or a phrase.
pub spec fn reaches_term(review: [Word], ends: [Int], negation: Int, target: Int) -> Bool {
  reaches(review, negation, target)
    and target < ends.size
    and holds_content(review, target, ends[target])
}

// No phrase includes a negation that reaches a term.
pub spec fn leaves_negations(review: [Word], ends: [Int]) -> Bool {
  every negation, end in ends {
    every target in 0..review.size {
      if reaches_term(review, ends, negation, target) {
        is_free(ends, negation) and end == negation + 1
      }
    }
  }
}

// The span has no negation that reaches a content word or one of the `candidates`.
pub spec fn spares_negations(review: [Word], span: Span, candidates: [Span]) -> Bool {
  every negation in span.start..span.end {
    every target in 0..review.size {
      if reaches(review, negation, target) {
        review[target].role != :content and every other in candidates { other.start != target }
      }
    }
  }
}

// The piece at `start` now runs to `end`, where it did before or where the next term does.
pub spec fn is_extended(review: [Word], ends: [Int], start: Int, end: Int) -> Bool {
  any term, term_end in ends {
    start <= term and term_end == end and every at, other_end in ends {
      if start < at < term { not holds_content(review, at, other_end) }
    }
  }
}
