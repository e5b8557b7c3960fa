// Detects the words that belong together, and chooses among the phrases that overlap.
//
// That takes two rounds, since each of two things depends on the other. Phrases are made of units,
// so the wordings and compounds have to be settled first. But one of those gives way if it has a
// negation that reaches a term, and that term may be a phrase. In "slow but not well written", the
// compound "slow but not" only gives way if "well written" is one.
//
// So the first round, in `units_of`, guesses that a phrase starts wherever one could. The second,
// in `Usage.phrase_ends`, knows the phrases, and lets a compound that gave way for nothing stand
// alone.
import ./english { Role }
import ./hyphens { Compounds }
import ./keys
import ./negations { leaves_negations, reaches, reaches_term, sparing_negations }
import ./ratings { is_top_of_scale }
import ./spans {
  Span, are_ends, ends_of_winners, holds_content, holds_negation, is_piece, is_unbeaten,
}
import ./tally { Tally }
import ./words { Word }

const max_phrase_units = 4

// How all the reviews use units and runs of them, by their keys.
pub type Usage { tally: Tally, compounds: Compounds }

pub fn Usage.of(reviews: [List<Word>]) -> Usage {
  compounds = Compounds.of(reviews)
  var tally = Tally()
  for review in reviews {
    units = units_of(review, [], compounds.matches(review))
    var used = List<Text>()
    for unit in units {
      if unit.role == :content { used.push(key_in(review, unit.span)) }
    }

    for run in runs(review, units) { used.push(key_in(review, run.span)) }
    tally.add_review(used)
  }

  Usage { tally, compounds }
}

fn key_in(review: [Word], span: Span) -> Text { keys.of_words(review[span.start..span.end]) }

// What counts as one word when phrases are detected. A compound does, even if it's typed with
// spaces.
data Unit { span: Span, role: Role }

// `wordings` and `compounds` have the strongest first, and a wording beats a compound.
fn units_of(review: [Word], wordings: [Span], compounds: [Span]) -> List<Unit> {
  proved require every span in wordings { 0 <= span.start and span.end <= review.size }
  proved require every span in compounds { 0 <= span.start and span.end <= review.size }
  claim every unit in result { 0 <= unit.span.start and unit.span.end <= review.size }

  // No phrase is known yet, so any word that can open one may start the term of a negation.
  var openers = List<Span>()
  for at, word in review {
    if word.role == :opener { openers.push(Span { start: at, end: at + 1 }) }
  }

  ends = ends_after_round(review, wordings, compounds, guessed_terms: openers)
  var units = List<Unit>(), start = 0
  while start < review.size {
    end = ends[start]
    role = if end == start + 1 { review[start].role } else { Role.content }
    units.push(Unit { span: Span { start, end }, role })
    start = end
  }

  units
}

// Some neighboring units, and the words that they cover.
data Run { units: [Unit], span: Span }

// Returns every run that has the shape of a phrase, and starts where one may.
fn runs(review: [Word], units: [Unit]) -> List<Run> {
  proved require every unit in units { 0 <= unit.span.start and unit.span.end <= review.size }
  claim every run in result { 0 <= run.span.start and run.span.end <= review.size }
  claim every run in result { not is_top_of_scale(review, run.span.start) }

  var found = List<Run>()
  for first, unit in units {
    if is_top_of_scale(review, unit.span.start) { continue }
    for last in first + 1..min(first + max_phrase_units, units.size) {
      if not has_phrase_shape(units[first..=last]) { continue }
      span = Span { start: unit.span.start, end: units[last].span.end }
      found.push(Run { units: units[first..=last], span })
    }
  }

  found
}

fn has_phrase_shape(run: [Unit]) -> Bool {
  run[0].role is :content | :opener
    and run[run.size - 1].role is :content | :closer
    and run[1..run.size - 1].all(unit => unit.role is :content | :link)
    and run.any(unit => unit.role == :content)
}

// A run is a phrase if it accounts for a third of the reviews that use its units, on average. Its
// first review is left out, since any run has that one.
fn Usage.is_phrase(self, review: [Word], run: Run) -> Bool {
  repeats = @tally.count(key_in(review, run.span)) - 1
  if repeats <= 0 { return false }
  counts = run.units
    .filter(unit => unit.role == :content)
    .map(unit => @tally.count(key_in(review, unit.span)))
  3 * repeats * counts.size >= counts.sum()
}

// A wording matches here, and nothing but a detected phrase competes with it. Only a hyphenated
// wording or one such as "No, thanks" has a negation in its span.
pub spec fn is_unopposed(review: [Word], listed: [Span], span: Span) -> Bool {
  holds_content(review, span.start, span.end)
    and not is_top_of_scale(review, span.start)
    and not holds_negation(review, span)
    and every other in listed {
      other == span or other.end <= span.start or span.end <= other.start
    }
}

// Returns where the piece that starts at each word ends. A listed wording beats a detected phrase.
// Of two detected phrases that overlap, the longer wins, then the more used, and then the earlier.
pub fn Usage.phrase_ends(self, review: [Word], listed: [Span]) -> List<Int> {
  proved require every span in listed { 0 <= span.start and span.end <= review.size }
  claim are_ends(review, result) and leaves_negations(review, result)
  claim every at, end in result {
    if is_top_of_scale(review, at) { end == at + 1 }
  }

  claim every wording in listed {
    if is_unopposed(review, listed, wording) { is_piece(result, wording) }
  }

  wordings = listed.filter(span => not is_top_of_scale(review, span.start))
  compounds = @compounds.matches(review)
  units = units_of(review, wordings, compounds)
  phrases = runs(review, units)
    .filter(run => @is_phrase(review, run))
    .sorted_by(run => (-run.units.size, -@tally.count(key_in(review, run.span))))

  // A phrase is made of whole units, and a compound that's in no phrase stands alone.
  ends_after_round(review, wordings, phrases.map(run => run.span) + compounds, guessed_terms: [])
}

// Chooses among the `wordings`, and then among the `detected` spans, each with the strongest first.
// One is left out if it has a negation that reaches a term, even one of the `guessed_terms`.
fn ends_after_round(
  review: [Word],
  wordings: [Span],
  detected: [Span],
  guessed_terms: [Span],
) -> List<Int> {
  proved require every span in wordings { 0 <= span.start and span.end <= review.size }
  proved require every span in detected { 0 <= span.start and span.end <= review.size }
  claim are_ends(review, result) and leaves_negations(review, result)
  claim every start, end in result {
    end == start + 1 or wordings.has(Span { start, end }) or detected.has(Span { start, end })
  }

  claim every wording in wordings {
    if is_unopposed(review, wordings, wording) { is_piece(result, wording) }
  }

  terms = wordings + detected + guessed_terms
  var found = sparing_negations(review, wordings, terms)
  spec kept = found
  found += sparing_negations(review, detected, terms)
  ends = ends_of_winners(found, review.size)

  // The wordings come first, so only another wording can beat one.
  prove every wording in wordings {
    if is_unopposed(review, wordings, wording) { kept.has(wording) }
  }

  prove every i, wording in kept {
    found[i] == wording and if is_unopposed(review, wordings, wording) { is_unbeaten(found, i) }
  }

  // A term is a content word or one of the `terms`, so a phrase with its negation was dropped.
  prove every negation in 0..review.size {
    every target in 0..review.size {
      if reaches_term(review, ends, negation, target) {
        (review[target].role == :content or terms.has(Span { start: target, end: ends[target] }))
          and every span in found { not (span.start <= negation < span.end) }
      }
    }
  }

  ends
}
