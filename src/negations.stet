// How far a negation reaches, and how it keeps the term that it reaches.
import ./english
import ./spans { Span, are_ends, holds_content, holds_negation, is_free }
import ./words { Word }

part proofs/negations

// A negation passes this word, by itself or as half of a pair such as "find it".
pub spec fn is_passed(review: [Word], at: Int) -> Bool {
  0 <= at < review.size
    and (english.passes_negation(review[at].spelling)
      or is_pair(review, at)
      or is_pair(review, at - 1))
}

pub spec fn is_pair(review: [Word], at: Int) -> Bool {
  0 <= at < review.size - 1
    and english.pair_passes_negation(review[at].spelling, review[at + 1].spelling)
}

// The word at `negation` is one, and it passes every word on the way to `target`.
pub spec fn reaches(review: [Word], negation: Int, target: Int) -> Bool {
  0 <= negation < target < review.size
    and review[negation].role == :negation
    and every at in negation + 1..target { is_passed(review, at) }
}

// Returns the position of the first word that the negation at `start` doesn't pass, or the review's
// size if it passes them all.
pub fn reach(review: [Word], start: Int) -> Int {
  proved require 0 <= start < review.size and review[start].role == :negation
  claim start < result <= review.size and not is_passed(review, result)
  claim every at in start + 1..result { is_passed(review, at) }

  skip_passed(review, start + 1)
}

// Returns the position of the first word from `start` on that a negation wouldn't pass.
pub fn skip_passed(review: [Word], start: Int) -> Int {
  proved require 0 <= start <= review.size and not is_pair(review, start - 1)
  claim start <= result <= review.size and not is_passed(review, result)
  claim every at in start..result { is_passed(review, at) }

  var at = start
  while review.get(at) is some(word) {
    invariant start <= at <= review.size and not is_pair(review, at - 1)

    if english.passes_negation(word.spelling) {
      at += 1
    } else if review.get(at + 1) is some(next)
        and english.pair_passes_negation(word.spelling, next.spelling) {
      at += 2
    } else {
      break
    }
  }

  at
}

// Drops each span that would take a negation from its term.
pub fn sparing_negations(review: [Word], spans: [Span], candidates: [Span]) -> List<Span> {
  proved require every span in spans { 0 <= span.start and span.end <= review.size }
  claim every span in result {
    spans.has(span) and spares_negations(review, span, candidates)
  }

  claim every span in spans { result.has(span) or holds_negation(review, span) }

  spans.filter(span => not takes_negation(review, span, candidates))
}

// Whether joining the span's words would take a negation from a term that it reaches, which may be
// a word or one of the `candidates`. The spans that can hold a negation are spaced words that a
// review hyphenates, as in "slow but not", a detected phrase around those, and a wording of the
// list such as "Forget-me-not" or "No, thanks".
fn takes_negation(review: [Word], span: Span, candidates: [Span]) -> Bool {
  proved require 0 <= span.start and span.end <= review.size
  claim result or spares_negations(review, span, candidates)
  claim if result { holds_negation(review, span) }

  for at in span.start..span.end {
    if review[at].role != :negation { continue }
    reached = reach(review, at)
    if review.get(reached)?.role == :content { return true }
    if candidates.any(other => at < other.start <= reached) { return true }
  }

  false
}

// Extends each negation over the term that follows it, however few reviews do the same. Otherwise
// "not funny" would count as a vote for "funny".
pub fn attach_negations(review: [Word], edit ends: [Int]) {
  proved require are_ends(review, ends) and leaves_negations(review, ends)
  claim are_ends(review, ends)
  claim every at, word in review { word.role == :negation or ends[at] == (old ends)[at] }
  claim every at, end in ends { is_extended(review, old ends, at, end) }
  claim every negation in 0..review.size {
    every target in 0..review.size {
      if reaches_term(review, old ends, negation, target) {
        is_free(ends, negation) and target < ends[negation]
      }
    }
  }

  for start, word in review {
    invariant are_ends(review, ends)
    invariant every at, end in ends {
      is_extended(review, old ends, at, end) and (at < start or end == (old ends)[at])
    }

    invariant every negation in 0..review.size {
      every target in 0..review.size {
        if reaches_term(review, old ends, negation, target) {
          is_free(ends, negation) and (negation >= start or target < ends[negation])
        }
      }
    }

    if word.role != :negation { continue }

    // The term may be a phrase that starts with a word that's passed, as "too long" does.
    for next in start + 1..=min(reach(review, start), review.size - 1) {
      if words.has_content(review[next..ends[next]]) {
        ends[start] = ends[next]
        break
      }
    }
  }
}
