// Places in a review, and how to choose among those that overlap.
import ./words { Word }

// The words of a review from `start`, up to but not including `end`.
pub data Span { start: Int, end: Int } where start < end

pub spec fn holds_content(review: [Word], start: Int, end: Int) -> Bool {
  any at, word in review { start <= at < end and word.role == :content }
}

pub spec fn holds_negation(review: [Word], span: Span) -> Bool {
  any at, word in review { span.start <= at < span.end and word.role == :negation }
}

// `ends` has, for each word, the end of the piece that would start there.
pub spec fn are_ends(review: [Word], ends: [Int]) -> Bool {
  ends.size == review.size and every at, end in ends { at < end <= review.size }
}

// No piece that starts before this word runs over it.
pub spec fn is_free(ends: [Int], at: Int) -> Bool {
  every start, end in ends { start >= at or end <= at }
}

// A piece starts and ends where the span does.
pub spec fn is_piece(ends: [Int], span: Span) -> Bool {
  0 <= span.start < ends.size and is_free(ends, span.start) and ends[span.start] == span.end
}

// No other span before this one overlaps it.
pub spec fn is_unbeaten(spans: [Span], at: Int) -> Bool {
  0 <= at < spans.size and every j in 0..at {
    spans[j] == spans[at] or spans[j].end <= spans[at].start or spans[at].end <= spans[j].start
  }
}

// Takes each span that overlaps none that was taken before it, and any other word by itself.
// Returns, for each word, the end of the piece that would start there.
pub fn ends_of_winners(spans: [Span], size: Size) -> List<Int> {
  proved require every span in spans { 0 <= span.start and span.end <= size }
  claim result.size == size and every start, end in result { start < end <= size }
  claim every start, end in result { end == start + 1 or spans.has(Span { start, end }) }
  claim every i, span in spans {
    if is_unbeaten(spans, i) { is_piece(result, span) }
  }

  var ends = List.filled_by(size, at => at + 1)
  var is_absorbed = List.filled(size, false)
  for done, span in spans {
    invariant every at in 0..size {
      if is_absorbed[at] {
        any j in 0..done { spans[j].start <= at < spans[j].end }
      }
    }

    invariant every start, end in ends {
      end == start + 1 or every at in start..end { is_absorbed[at] }
    }

    invariant every i in 0..done {
      if is_unbeaten(spans, i) {
        is_piece(ends, spans[i]) and every at in spans[i].start..spans[i].end { is_absorbed[at] }
      }
    }

    if is_absorbed[span.start..span.end].has(true) { continue }
    for at in span.start..span.end { is_absorbed[at] = true }
    ends[span.start] = span.end
  }

  ends
}
