// Cuts a review into pieces. Each is a phrase or a single word, with any negation that reaches it.
import ./keys
import ./negations { attach_negations, reaches, reaches_term }
import ./phrases { Usage, is_unopposed }
import ./ratings { is_top_of_scale }
import ./spans { Span, holds_content }
import ./words { Word }

// Returns the review's phrases and leftover words, in order. `listed` has the places where the
// shop's wordings match, with the strongest first.
pub fn cut(review: [Word], usage: Usage, listed: [Span]) -> List<Span> {
  proved require every span in listed { 0 <= span.start and span.end <= review.size }

  // Each word is in exactly one piece, so one that's in a phrase is in nothing else.
  claim every at in 0..review.size { result.count(span => span.start <= at < span.end) == 1 }
  claim every span in result { 0 <= span.start and span.end <= review.size }

  // A word that a negation reaches is in the piece that starts with that negation.
  claim every span in result {
    every negation in 0..review.size {
      every at in span.start..span.end {
        if reaches(review, negation, at) and review[at].role == :content { span.start == negation }
      }
    }
  }

  // No plain term starts where a negation reaches, not even a phrase such as "well written".
  claim every span in result {
    if review[span.start].role != :negation and holds_content(review, span.start, span.end) {
      every negation in 0..span.start { not reaches(review, negation, span.start) }
    }
  }

  // No term starts with a number that's straight after "out of".
  claim every span in result {
    if is_top_of_scale(review, span.start) { not holds_content(review, span.start, span.end) }
  }

  // No detected phrase splits a wording or runs on from it, and only a negation comes before it.
  claim every wording in listed {
    if is_unopposed(review, listed, wording) {
      every span in result {
        if span.start < wording.end and wording.start < span.end {
          span.end == wording.end
            and (span.start == wording.start
              or (span.start < wording.start and review[span.start].role == :negation))
        }
      }
    }
  }

  var ends = usage.phrase_ends(review, listed)
  spec plain = ends
  attach_negations(review, edit ends)
  var spans = List<Span>(), start = 0
  while start < review.size {
    invariant every at in 0..review.size {
      spans.count(span => span.start <= at < span.end) == if at < start { 1 } else { 0 }
    }

    invariant every piece in spans { 0 <= piece.start < start and piece.end == ends[piece.start] }

    invariant every wording in listed {
      if is_unopposed(review, listed, wording) {
        not (wording.start < start < wording.end)
          and every piece in spans { not (wording.start < piece.start < wording.end) }
      }
    }

    // The walk lands on each negation that reaches a term, and from there jumps past that term.
    invariant every negation in 0..review.size {
      every target in 0..review.size {
        if reaches_term(review, plain, negation, target) {
          not (negation < start <= target)
            and every piece in spans { not (negation < piece.start <= target) }
        }
      }
    }

    span = Span { start, end: ends[start] }
    spans.push(span)
    start = span.end
  }

  spans
}

// A word that a negation reaches counts under "not" and the keys from that word on. So it never
// counts for the plain term, and neither the negation nor the words between make a difference.
pub proof fn reached_word_is_negated(
  usage: Usage,
  review: [Word],
  listed: [Span],
  span: Span,
  negation: Int,
  at: Int,
) {
  require reaches(review, negation, at) and review[at].role == :content
  require every other in listed { 0 <= other.start and other.end <= review.size }
  require cut(review, usage, listed).has(span) and span.start <= at < span.end

  claim if keys.of_term(review[span.start..span.end]) returns key {
    key == "not {keys.of_words(review[at..span.end])}"
  }
}
