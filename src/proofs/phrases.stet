// What the steps of cutting a clause tell each other, to prove that a negation keeps its term.
part of phrases

// `ends` has, for each word, the end of the piece that would start there.
spec fn are_ends(clause: [Word], ends: [Int]) -> Bool {
  ends.size == clause.size and every at, end in ends { at < end <= clause.size }
}

// The negation reaches the start of a term, which is a content word or a phrase.
spec fn reaches_term(clause: [Word], ends: [Int], negation: Int, target: Int) -> Bool {
  reaches(clause, negation, target)
    and target < ends.size
    and holds_content(clause, target, ends[target])
}

// No piece that starts before this word runs over it.
spec fn is_free(ends: [Int], at: Int) -> Bool {
  every start, end in ends { start >= at or end <= at }
}

// No phrase includes a negation that reaches a term.
spec fn leaves_negations(clause: [Word], ends: [Int]) -> Bool {
  every negation, end in ends {
    every target in 0..clause.size {
      if reaches_term(clause, ends, negation, target) {
        is_free(ends, negation) and end == negation + 1
      }
    }
  }
}

// The span has no negation that reaches a content word or one of the `candidates`.
spec fn spares_negations(clause: [Word], span: Span, candidates: [Span]) -> Bool {
  every negation in span.start..span.end {
    every target in 0..clause.size {
      if reaches(clause, negation, target) {
        clause[target].role != :content and every other in candidates { other.start != target }
      }
    }
  }
}
