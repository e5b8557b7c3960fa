// Detects the words that belong together, and cuts a clause into phrases and single words.
import ./english
import ./tally { Tally }
import ./words { Clause, Word }

part proofs/phrases

const max_phrase_words = 4

// How all the reviews use words and runs of words, by their keys.
pub type Usage { tally: Tally, hyphenated: Set<Text> }

pub fn Usage.of(reviews: [List<Clause>]) -> Usage {
  var tally = Tally(), hyphenated = Set<Text>()
  for review in reviews {
    var used = List<Text>()
    for clause in review {
      for word in clause {
        if word.role == :content { used.push(word.key) }
        if word.spelling.has('-') { hyphenated.add(word.key) }
      }

      for span in runs(clause) {
        run = clause[span.start..span.end]
        if has_phrase_shape(run) { used.push(joined_keys(run)) }
      }
    }

    tally.add_review(used)
  }

  Usage { tally, hyphenated }
}

// The words of a clause from `start`, up to but not including `end`.
pub data Span { start: Int, end: Int } where start < end

// A negation passes this word, by itself or as half of a pair such as "find it".
spec fn is_passed(clause: [Word], at: Int) -> Bool {
  0 <= at < clause.size
    and (english.passes_negation(clause[at].spelling)
      or is_pair(clause, at)
      or is_pair(clause, at - 1))
}

spec fn is_pair(clause: [Word], at: Int) -> Bool {
  0 <= at < clause.size - 1
    and english.pair_passes_negation(clause[at].spelling, clause[at + 1].spelling)
}

// The word at `negation` is one, and it passes every word on the way to `target`.
spec fn reaches(clause: [Word], negation: Int, target: Int) -> Bool {
  0 <= negation < target < clause.size
    and clause[negation].role == :negation
    and every at in negation + 1..target { is_passed(clause, at) }
}

// All the ways of negating a term share a key, so "wasn't very funny" is a variant of "not funny".
pub fn key_of(run: [Word]) -> Text {
  claim if run[0].role != :negation { result == joined_keys(run) }
  claim every at in 0..run.size {
    if reaches(run, 0, at) and not is_passed(run, at) { result == "not {joined_keys(run[at..])}" }
  }

  if run[0].role != :negation { return joined_keys(run) }
  "not {joined_keys(run[reach(run, 0)..])}"
}

fn joined_keys(run: [Word]) -> Text { run.map(word => word.key).join(" ") }

pub fn has_content(run: [Word]) -> Bool { run.any(word => word.role == :content) }

// A number straight after "out of", as in "two out of five stars", isn't the rating that was given.
fn is_top_of_scale(clause: [Word], at: Int) -> Bool {
  at >= 2
    and clause[at - 2].spelling == "out"
    and clause[at - 1].spelling == "of"
    and clause[at].is_number()
}

// Returns every run of words that's the right length for a phrase, and starts where one may.
fn runs(clause: [Word]) -> List<Span> {
  claim every span in result { 0 <= span.start and span.end <= clause.size }
  claim every span in result { not is_top_of_scale(clause, span.start) }

  var spans = List<Span>()
  for start in 0..clause.size {
    if is_top_of_scale(clause, start) { continue }
    for end in start + 2..=min(start + max_phrase_words, clause.size) {
      if has_content(clause[start..end]) { spans.push(Span { start, end }) }
    }
  }

  spans
}

fn has_phrase_shape(run: [Word]) -> Bool {
  run[0].role is :content | :opener
    and run[run.size - 1].role is :content | :closer
    and run[1..run.size - 1].all(word => word.role is :content | :link)
}

// A run is a phrase if somebody hyphenated it, or if it accounts for a third of the reviews that
// use its words, on average. Its first review is left out, since any run has that one.
fn Usage.is_phrase(self, run: [Word]) -> Bool {
  key = joined_keys(run)
  if @hyphenated.has(key) { return true }
  if not has_phrase_shape(run) { return false }
  word_counts = run.filter(word => word.role == :content).map(word => @tally.count(word.key))
  3 * (@tally.count(key) - 1) * word_counts.size >= word_counts.sum()
}

spec fn holds_content(clause: [Word], start: Int, end: Int) -> Bool {
  any at, word in clause { start <= at < end and word.role == :content }
}

// Returns the clause's phrases and leftover words, in order.
pub fn Usage.cut(self, clause: [Word]) -> List<Span> {
  // Each word is in exactly one piece, so one that's in a phrase is in nothing else.
  claim every at in 0..clause.size { result.count(span => span.start <= at < span.end) == 1 }
  claim every span in result { 0 <= span.start and span.end <= clause.size }

  // A word that a negation reaches is in the piece that starts with that negation.
  claim every span in result {
    every negation in 0..clause.size {
      every at in span.start..span.end {
        if reaches(clause, negation, at) and clause[at].role == :content { span.start == negation }
      }
    }
  }

  // No plain term starts where a negation reaches, not even a phrase such as "well written".
  claim every span in result {
    if clause[span.start].role != :negation and holds_content(clause, span.start, span.end) {
      every negation in 0..span.start { not reaches(clause, negation, span.start) }
    }
  }

  // No term starts with a number that's straight after "out of".
  claim every span in result {
    if is_top_of_scale(clause, span.start) { not holds_content(clause, span.start, span.end) }
  }

  var ends = @phrase_ends(clause)
  spec plain = ends
  attach_negations(clause, edit ends)
  var spans = List<Span>(), start = 0
  while start < clause.size {
    invariant every at in 0..clause.size {
      spans.count(span => span.start <= at < span.end) == if at < start { 1 } else { 0 }
    }

    invariant every piece in spans { 0 <= piece.start < start and piece.end == ends[piece.start] }

    // The walk lands on each negation that reaches a term, and from there jumps past that term.
    invariant every negation in 0..clause.size {
      every target in 0..clause.size {
        if reaches_term(clause, plain, negation, target) {
          not (negation < start <= target)
            and every piece in spans { not (negation < piece.start <= target) }
        }
      }
    }

    span = Span { start, end: ends[start] }
    spans.push(span)
    start = span.end
  }

  spans
}

// A word that a negation reaches counts under "not" and the keys from that word on. So it never
// counts for the plain term, and neither the negation nor the words between make a difference.
pub proof fn reached_word_is_negated(
  usage: Usage,
  clause: [Word],
  span: Span,
  negation: Int,
  at: Int,
) {
  require reaches(clause, negation, at) and clause[at].role == :content
  require usage.cut(clause).has(span) and span.start <= at < span.end

  claim if key_of(clause[span.start..span.end]) returns key {
    key == "not {joined_keys(clause[at..span.end])}"
  }
}

// Returns where the piece that starts at each word ends. Of two phrases that overlap, the longer
// wins, then the more used, and then the earlier.
fn Usage.phrase_ends(self, clause: [Word]) -> List<Int> {
  claim are_ends(clause, result) and leaves_negations(clause, result)
  claim every at, end in result {
    if is_top_of_scale(clause, at) { end == at + 1 }
  }

  candidates = runs(clause).filter(span => @is_phrase(clause[span.start..span.end]))
  found = candidates
    .filter(span => not takes_negation(clause, span, candidates))
    .sorted_by(
      span => (span.start - span.end, -@tally.count(joined_keys(clause[span.start..span.end])))
    )

  var ends = List.filled_by(clause.size, at => at + 1)
  var is_absorbed = List.filled(clause.size, false)
  for span in found {
    invariant are_ends(clause, ends)
    invariant every start, end in ends { end == start + 1 or found.has(Span { start, end }) }

    if is_absorbed[span.start..span.end].has(true) { continue }
    for at in span.start..span.end { is_absorbed[at] = true }
    ends[span.start] = span.end
  }

  // A term is a content word or one of the candidates, so a phrase with its negation was dropped.
  prove every span in found {
    candidates.has(span) and spares_negations(clause, span, candidates)
  }

  prove every negation in 0..clause.size {
    every target in 0..clause.size {
      if reaches_term(clause, ends, negation, target) {
        (clause[target].role == :content
            or candidates.has(Span { start: target, end: ends[target] }))
          and every span in found { not (span.start <= negation < span.end) }
      }
    }
  }

  ends
}

// Words that somebody hyphenated may include a negation, as "slow-but-not" does. They aren't a
// phrase where that negation reaches a term, which may be a word or one of the `candidates`.
fn takes_negation(clause: [Word], span: Span, candidates: [Span]) -> Bool {
  proved require 0 <= span.start and span.end <= clause.size
  claim result or spares_negations(clause, span, candidates)

  for at in span.start..span.end {
    if clause[at].role != :negation { continue }
    reached = reach(clause, at)
    if clause.get(reached)?.role == :content { return true }
    if candidates.any(other => at < other.start <= reached) { return true }
  }

  false
}

// Extends each negation over the term that follows it, however few reviews do the same. Otherwise
// "not funny" would count as a vote for "funny".
fn attach_negations(clause: [Word], edit ends: [Int]) {
  proved require are_ends(clause, ends) and leaves_negations(clause, ends)
  claim are_ends(clause, ends)
  claim every at, word in clause { word.role == :negation or ends[at] == (old ends)[at] }
  claim every negation in 0..clause.size {
    every target in 0..clause.size {
      if reaches_term(clause, old ends, negation, target) {
        is_free(ends, negation) and target < ends[negation]
      }
    }
  }

  for start, word in clause {
    invariant are_ends(clause, ends)

    invariant every negation in 0..clause.size {
      every target in 0..clause.size {
        if reaches_term(clause, old ends, negation, target) {
          is_free(ends, negation) and (negation >= start or target < ends[negation])
        }
      }
    }

    if word.role != :negation { continue }

    // The term may be a phrase that starts with a word that's passed, as "too long" does.
    for next in start + 1..=min(reach(clause, start), clause.size - 1) {
      if has_content(clause[next..ends[next]]) {
        ends[start] = ends[next]
        break
      }
    }
  }
}

// Returns the position of the first word that the negation at `start` doesn't pass, or the clause's
// size if it passes them all.
fn reach(clause: [Word], start: Int) -> Int {
  proved require 0 <= start < clause.size and clause[start].role == :negation
  claim start < result <= clause.size and not is_passed(clause, result)
  claim every at in start + 1..result { is_passed(clause, at) }

  var at = start + 1
  while clause.get(at) is some(word) {
    invariant start < at <= clause.size and not is_pair(clause, at - 1)

    if english.passes_negation(word.spelling) {
      at += 1
    } else if clause.get(at + 1) is some(next)
        and english.pair_passes_negation(word.spelling, next.spelling) {
      at += 2
    } else {
      break
    }
  }

  at
}
