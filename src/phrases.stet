// Detects the words that belong together, and cuts a clause into phrases and single words.
import ./english
import ./tally { Tally }
import ./words { Clause, Word }

const max_phrase_words = 4

// How all the reviews use words and runs of words, by their keys.
pub type Usage { tally: Tally, hyphenated: Set<Text> }

pub fn Usage.of(reviews: [List<Clause>]) -> Usage {
  var tally = Tally(), hyphenated = Set<Text>()
  for review in reviews {
    var used = List<Text>()
    for clause in review {
      for word in clause {
        if word.role == :content { used.push(word.key) }
        if word.spelling.has('-') { hyphenated.add(word.key) }
      }

      for span in runs(clause) {
        run = clause[span.start..span.end]
        if has_phrase_shape(run) { used.push(joined_keys(run)) }
      }
    }

    tally.add_review(used)
  }

  Usage { tally, hyphenated }
}

// The words of a clause from `start`, up to but not including `end`.
pub data Span { start: Int, end: Int } where start < end

// A negation passes this word, by itself or as half of a pair such as "find it".
spec fn is_passed(clause: [Word], at: Int) -> Bool {
  0 <= at < clause.size
    and (english.passes_negation(clause[at].spelling)
      or is_pair(clause, at)
      or is_pair(clause, at - 1))
}

spec fn is_pair(clause: [Word], at: Int) -> Bool {
  0 <= at < clause.size - 1
    and english.pair_passes_negation(clause[at].spelling, clause[at + 1].spelling)
}

// The word at `negation` is one, and it passes every word on the way to `target`.
spec fn reaches(clause: [Word], negation: Int, target: Int) -> Bool {
  0 <= negation < target < clause.size
    and clause[negation].role == :negation
    and every at in negation + 1..target { is_passed(clause, at) }
}

// All the ways of negating a term share a key, so "wasn't very funny" is a variant of "not funny".
pub fn key_of(run: [Word]) -> Text {
  claim if run[0].role != :negation { result == joined_keys(run) }
  claim every at in 0..run.size {
    if reaches(run, 0, at) and not is_passed(run, at) { result == "not {joined_keys(run[at..])}" }
  }

  if run[0].role != :negation { return joined_keys(run) }
  "not {joined_keys(run[reach(run, 0)..])}"
}

fn joined_keys(run: [Word]) -> Text { run.map(word => word.key).join(" ") }

pub fn has_content(run: [Word]) -> Bool { run.any(word => word.role == :content) }

// Returns every run of words that's the right length for a phrase.
fn runs(clause: [Word]) -> List<Span> {
  var spans = List<Span>()
  for start in 0..clause.size {
    for end in start + 2..=min(start + max_phrase_words, clause.size) {
      if has_content(clause[start..end]) { spans.push(Span { start, end }) }
    }
  }

  spans
}

fn has_phrase_shape(run: [Word]) -> Bool {
  run[0].role is :content | :opener
    and run[run.size - 1].role is :content | :closer
    and run[1..run.size - 1].all(word => word.role is :content | :link)
}

// A run is a phrase if somebody hyphenated it, or if it accounts for a third of the reviews that
// use its words, on average. Its first review is left out, since any run has that one.
fn Usage.is_phrase(self, run: [Word]) -> Bool {
  key = joined_keys(run)
  if @hyphenated.has(key) { return true }
  if not has_phrase_shape(run) { return false }
  word_counts = run.filter(word => word.role == :content).map(word => @tally.count(word.key))
  3 * (@tally.count(key) - 1) * word_counts.size >= word_counts.sum()
}

// Returns the clause's phrases and leftover words, in order.
pub fn Usage.cut(self, clause: [Word]) -> List<Span> {
  // Each word is in exactly one piece, so one that's in a phrase is in nothing else.
  claim every at in 0..clause.size { result.count(span => span.start <= at < span.end) == 1 }
  claim every span in result { 0 <= span.start and span.end <= clause.size }

  var ends = @phrase_ends(clause)
  attach_negations(clause, edit ends)
  var spans = List<Span>(), start = 0
  while start < clause.size {
    invariant every at in 0..clause.size {
      spans.count(span => span.start <= at < span.end) == if at < start { 1 } else { 0 }
    }

    span = Span { start, end: ends[start] }
    spans.push(span)
    start = span.end
  }

  spans
}

// Returns where the piece that starts at each word ends. Of two phrases that overlap, the longer
// wins, then the more used, and then the earlier.
fn Usage.phrase_ends(self, clause: [Word]) -> List<Int> {
  claim result.size == clause.size and every end in result { end <= clause.size }

  candidates = runs(clause).filter(span => @is_phrase(clause[span.start..span.end]))
  found = candidates
    .filter(span => not takes_negation(clause, span, candidates))
    .sorted_by(
      span => (span.start - span.end, -@tally.count(joined_keys(clause[span.start..span.end])))
    )

  var ends = List.filled_by(clause.size, at => at + 1)
  var is_absorbed = List.filled(clause.size, false)
  for span in found {
    if is_absorbed[span.start..span.end].has(true) { continue }
    for at in span.start..span.end { is_absorbed[at] = true }
    ends[span.start] = span.end
  }

  ends
}

// Words that somebody hyphenated may include a negation, as "slow-but-not" does. They aren't a
// phrase where that negation reaches a term, which may be a word or one of the `candidates`.
fn takes_negation(clause: [Word], span: Span, candidates: [Span]) -> Bool {
  for at in span.start..span.end {
    if clause[at].role != :negation { continue }
    reached = reach(clause, at)
    if clause.get(reached)?.role == :content { return true }
    if candidates.any(other => at < other.start <= reached) { return true }
  }

  false
}

// Extends each negation over the term that follows it, however few reviews do the same. Otherwise
// "not funny" would count as a vote for "funny".
fn attach_negations(clause: [Word], edit ends: [Int]) {
  proved require every end in ends { end <= clause.size }
  claim every end in ends { end <= clause.size }

  for start, word in clause {
    if word.role != :negation { continue }

    // The term may be a phrase that starts with a word that's passed, as "too long" does.
    for next in start + 1..=min(reach(clause, start), clause.size - 1) {
      if has_content(clause[next..ends[next]]) {
        ends[start] = ends[next]
        break
      }
    }
  }
}

// Returns the position of the first word that the negation at `start` doesn't pass, or the clause's
// size if it passes them all.
fn reach(clause: [Word], start: Int) -> Int {
  proved require 0 <= start < clause.size and clause[start].role == :negation
  claim start < result <= clause.size and not is_passed(clause, result)
  claim every at in start + 1..result { is_passed(clause, at) }

  var at = start + 1
  while clause.get(at) is some(word) {
    invariant start < at <= clause.size and not is_pair(clause, at - 1)
    invariant every before in start + 1..at { is_passed(clause, before) }

    if english.passes_negation(word.spelling) {
      at += 1
    } else if clause.get(at + 1) is some(next)
        and english.pair_passes_negation(word.spelling, next.spelling) {
      at += 2
    } else {
      break
    }
  }

  at
}
