// Compares the counts with a slow, plain model of the rules in README.md and NOTES.md for phrases,
// negations, hyphens and the list of terms. The model shares no code with the program.
import random
import ./counting { list_of }
import ./term_list
import ./terms

// There are only a few, so that they repeat and form phrases. Each one's key is its name.
table Token | is_term: Bool | may_start: Bool | may_link: Bool | may_end: Bool {
  slow      | true          | true            | true           | true
  burn      | true          | true            | true           | true
  plot      | true          | true            | true           | true
  dark      | true          | true            | true           | true
  too       | false         | true            | false          | false
  of        | false         | false           | true           | false
  up        | false         | false           | false          | true
  was       | false         | false           | false          | false
  never     | false         | false           | false          | false
  out       | false         | false           | false          | true
  five      | false         | true            | false          | false
  comma     | false         | false           | false          | false
}

// A review, as a list of clauses.
type Draft = List<List<Token>>

fn spelled(tokens: [Token]) -> Text { tokens.map(token => token.name).join(" ") }

fn typed(tokens: [Token]) -> Text { spelled(tokens).replace("comma", ",") }

fn uses(drafts: [Draft], run: [Token]) -> Int {
  drafts.count(draft => draft.any(clause => " {spelled(clause)} ".contains(" {spelled(run)} ")))
}

fn belongs_together(run: [Token], drafts: [Draft]) -> Bool {
  term_words = run.filter(token => token.is_term)
  if term_words.is_empty() or not run[0].may_start or not run[run.size - 1].may_end { return false }
  if not run[1..run.size - 1].all(token => token.may_link) { return false }
  3 * (uses(drafts, run) - 1) * term_words.size >= term_words.sum(token => uses(drafts, [token]))
}

// Takes out the best phrase, and then does the same on each side of it.
fn pieces(clause: [Token], drafts: [Draft]) -> List<List<Token>> {
  for size in [4, 3, 2] {
    var best: Int? = none, most = 0
    for start in 0..=clause.size - size {
      run = clause[start..start + size]
      if belongs_together(run, drafts) and uses(drafts, run) > most {
        (best, most) = (some(start), uses(drafts, run))
      }
    }

    at = best else continue
    var found = pieces(clause[..at], drafts)
    found.push(clause[at..at + size])
    return found + pieces(clause[at + size..], drafts)
  }

  clause.map(token => List.filled(1, token))
}

// A line of the shop's list, as its wordings.
type Line = List<List<Token>>

fn bare(tokens: [Token]) -> List<Token> { tokens.filter(token => token != :comma) }

// Of these words, a negation passes only "too".
fn past_too(tokens: [Token]) -> List<Token> {
  copy tokens[(tokens.find_where(token => token != :too) else tokens.size)..]
}

fn is_negated(before: [Token]) -> Bool { past_too(before.reversed()).first() == Token.never }

// The run is the wording, but for any commas that it leaves out.
fn is_written_as(run: [Token], wording: [Token]) -> Bool {
  if run.is_empty() or wording.is_empty() { return run == wording }
  if run[0] == wording[0] { return is_written_as(run[1..], wording[1..]) }
  wording[0] == :comma and is_written_as(run, wording[1..])
}

fn is_negation_of(wording: [Token], run: [Token]) -> Bool {
  wording[0] == :never and is_written_as(run, past_too(wording[1..]))
}

fn is_listed(clause: [Token], start: Int, end: Int, list: [Line]) -> Bool {
  run = clause[start..end]
  without_scales(clause)[start] == run[0] and list.any(line => line.any(wording => {
    is_written_as(run, wording) and wording[0] != :never
      or is_negation_of(wording, run) and is_negated(clause[..start])
  }))
}

// Takes out the longest wording of several words, and then does the same on each side of it.
fn listed_pieces(
  clause: [Token],
  from: Int,
  to: Int,
  drafts: [Draft],
  list: [Line],
) -> List<List<Token>> {
  var best: (Int, Int)? = none, most = 1
  for start in from..to {
    for end in start + 1..=to {
      size = bare(clause[start..end]).size
      if size > most and is_listed(clause, start, end, list) {
        (best, most) = (some((start, end)), size)
      }
    }
  }

  (start, end) = best else return pieces(without_scales(clause)[from..to], drafts)
  var found = listed_pieces(clause, from, start, drafts, list)
  found.push(copy clause[start..end])
  found + listed_pieces(clause, end, to, drafts, list)
}

// Returns the key of the line with wordings that pass the test, and adds those to `used`.
fn line_key(list: [Line], edit used: Set<Text>, is_it: fn([Token]) -> Bool) -> Text? {
  line = try list.first_where(line => line.any(wording => is_it(wording)))
  for wording in line {
    if is_it(wording) { used.add(typed(wording)) }
  }

  "|{typed(line[0])}"
}

fn negated_key(piece: [Token], list: [Line], edit used: Set<Text>) -> Text {
  reached = past_too(piece)
  if line_key(list, edit used, it => is_negation_of(it, reached)) is some(key) { return key }
  key = line_key(list, edit used, it => is_written_as(piece, it))
    else line_key(list, edit used, it => is_written_as(reached, it))
    else spelled(reached)
  "not {key}"
}

fn keys_in(draft: Draft, drafts: [Draft], list: [Line], edit used: Set<Text>) -> Set<Text> {
  var keys = Set<Text>()
  for clause in draft {
    var at = 0
    for piece in listed_pieces(clause, 0, clause.size, drafts, list) {
      if piece.any(token => token.is_term) {
        keys.add(
          if is_negated(clause[..at]) {
            negated_key(piece, list, edit used)
          } else {
            line_key(list, edit used, it => is_written_as(piece, it)) else spelled(piece)
          }
        )
      }

      at += piece.size
    }
  }

  keys
}

// A number after "out of" has no part in any phrase, so it may as well be a filler word.
fn without_scales(clause: [Token]) -> List<Token> {
  List.filled_by(clause.size, at => {
    if clause[..=at].last_items(3) == [Token.out, Token.of, Token.five] {
      Token.was
    } else {
      clause[at]
    }
  })
}

fn model_counts(
  written: [Draft],
  left_size: Int,
  list: [Line],
  edit used: Set<Text>,
) -> Map<Text, (Size, Size)> {
  drafts = written.map(draft => draft.map(clause => without_scales(clause)))
  var counts = Map<Text, (Size, Size)>()
  for at, draft in written {
    for key in keys_in(draft, drafts, list, edit used) {
      edit count = counts.get_or_insert(key, (0, 0))
      if at < left_size { count.0 += 1 } else { count.1 += 1 }
    }
  }

  counts
}

// The reviews quote parts of one saying, so that long phrases and ties are common.
fn draw_drafts(seed: u64, opening: [Token]) -> List<Draft> {
  var rng = random.new(seed)
  saying = opening + List.filled_by(8 - opening.size, _ => Token.all[rng.below(Token.all.size)])
  List.filled_by(2 + rng.below(8), _ => {
    List.filled_by(1 + rng.below(2), _ => {
      start = rng.below(saying.size)
      copy saying[start..].first_items(1 + rng.below(saying.size))
    })
  })
}

fn list_text(list: [Line]) -> Text {
  list.map(line => line.map(wording => typed(wording)).join(" | ")).join("\n")
}

fn parsed(list: [Line]) -> term_list.TermList { list_of(list_text(list)) }

fn count(drafts: [Draft], list: [Line]) -> List<terms.Term> {
  reviews = drafts.map(draft => draft.map(clause => typed(clause)).join(". "))
  terms.count(reviews[..drafts.size / 2], reviews[drafts.size / 2..], parsed(list))
}

fn expect_model_counts(drafts: [Draft], list: [Line] = []) {
  counted = count(drafts, list)
  var used = Set<Text>()
  expect Map.of(counted, term => (term.key, (term.left, term.right)))
    == model_counts(drafts, drafts.size / 2, list, edit used)

  wordings = list.flat_map(line => line.map(wording => typed(wording)))
  expect Set.of(terms.unused_wordings(counted, parsed(list))) == Set.of(wordings).difference(used)
}

test "the counts are those of a plain model" (seed: u64) {
  for offset in 0..8 { expect_model_counts(draw_drafts(seed +% u64(offset), [])) }
}

test "the counts are those of a plain model when reviews have \"out of\" before a number" (
  seed: u64,
) {
  for offset in 0..8 {
    expect_model_counts(draw_drafts(seed +% u64(offset), [Token.out, Token.of, Token.five]))
  }
}

test "a phrase needs a third of its words' reviews, not counting its first" {
  together: Draft = [[Token.slow, Token.burn]]
  apart: Draft = [[Token.slow], [Token.burn]]
  expect_model_counts(List.filled(each(2..=4), together) + List.filled(each(0..=6), apart))
}

// Variants have the same meaning.
fn meaning(wording: [Token]) -> List<Token> {
  said = bare(wording)
  if said[0] == :never { [Token.never] + past_too(said[1..]) } else { said }
}

fn is_wrong(line: Line, earlier: [Line]) -> Bool {
  line.any(wording => {
    not wording.any(token => token.is_term)
      or bare(wording)[1..].has(Token.never)
      or earlier.any(other => other.any(it => meaning(it) == meaning(wording)))
      or line.any(it => meaning(it) == meaning([Token.never] + wording))
  })
}

// A wording quotes a review, and may gain a negation or a comma. wordings.tests has the odd
// wordings whose commas are at their ends, together, or between a negation and what it reaches.
fn draw_wording(edit rng: random.Rng, drafts: [Draft]) -> List<Token> {
  clause = drafts[rng.below(drafts.size)][0]
  var wording: List<Token> = if rng.below(5) == 0 { [Token.never] } else { [] }
  for token in bare(clause[rng.below(clause.size)..].first_items(1 + rng.below(5))) {
    if not wording.is_empty() and not is_negated(wording) and rng.below(3) == 0 {
      wording.push(Token.comma)
    }

    wording.push(token)
  }

  if wording.is_empty() { [Token.slow] } else { wording }
}

// Draws some lines, and keeps those that aren't refused.
fn draw_list(seed: u64, drafts: [Draft]) -> List<Line> {
  var rng = random.new(~seed), list = List<Line>()
  for _ in 0..8 {
    line = List.filled_by(1 + rng.below(3), _ => draw_wording(edit rng, drafts))
    if is_wrong(line, list) {
      expect term_list.parse(list_text(list + [line])) fails term_list.Problem { .. }
    } else {
      list.push(line)
    }
  }

  list
}

// A saying begins with one of these, so that each is common.
const openings: List<List<Token>> = [
  [],
  [Token.never],
  [Token.never, Token.too],
  [Token.slow, Token.comma],
  [Token.plot, Token.out, Token.of, Token.five],
]

test "with a list, the counts and the unused wordings are those of the model" (seed: u64) {
  for offset, opening in openings {
    drafts = draw_drafts(seed +% u64(offset), opening)
    expect_model_counts(drafts, draw_list(seed +% u64(offset), drafts))
  }
}

// The table and the poster are made from these terms, in this order.
test "reordering the list's lines changes no term" (seed: u64) {
  var rng = random.new(seed)
  for offset, opening in openings {
    drafts = draw_drafts(seed +% u64(offset), opening)
    list = draw_list(seed +% u64(offset), drafts)
    var shuffled = copy list
    rng.shuffle(edit shuffled)
    expect count(drafts, shuffled) == count(drafts, list)
  }
}

// A review of one clause. Each word is its parts, so one of several tokens is hyphenated.
type Typed = List<List<Token>>

// Ratings, and negations inside a hyphenated word, are exceptions that other tests have. A review
// has one negation at most, so that `typed_counts` can add up the counts of negated terms.
fn draw_typed(seed: u64) -> List<Typed> {
  var rng = random.new(seed)
  tokens = Token.all.filter(token => token is not :never | :out | :comma)
  var saying = List.filled_by(9, _ => tokens[rng.below(tokens.size)])
  if rng.below(2) == 0 { saying[rng.below(saying.size)] = :never }
  List.filled_by(2 + rng.below(10), _ => {
    var review = Typed()
    hyphens_in_eight = [0, 0, 1, 7][rng.below(4)]
    for token in saying[rng.below(saying.size)..].first_items(1 + rng.below(saying.size)) {
      may_join = token != :never and review.last() is some(word) and word != [Token.never]
      if may_join and rng.below(8) < hyphens_in_eight {
        review[review.size - 1].push(token)
      } else {
        review.push([token])
      }
    }

    review
  })
}

fn parts(run: [List<Token>]) -> List<Token> { run.flat_map(word => word) }

fn has_term(run: [List<Token>]) -> Bool { run.any(word => word.size > 1 or word[0].is_term) }

fn has_words(review: Typed, set: [Token]) -> Bool {
  for start in 0..review.size {
    for last in start..review.size {
      if parts(review[start..=last]) == set and has_term(review[start..=last]) { return true }
    }
  }

  false
}

// Hyphenates the best set of words that some review does, and then does the same on each side.
fn with_all_hyphens(review: Typed, from: Int, to: Int, reviews: [Typed]) -> Typed {
  var best: (Int, Int)? = none, most = (1, 0)
  for start in from..to {
    for end in start + 2..=to {
      set = parts(review[start..end])
      if not has_term(review[start..end]) { continue }
      if not reviews.any(other => other.has(set)) { continue }
      strength = (set.size, reviews.count(other => has_words(other, set)))
      if strength > most { (best, most) = (some((start, end)), strength) }
    }
  }

  (start, end) = best else return copy review[from..to]
  var found = with_all_hyphens(review, from, start, reviews)
  found.push(parts(review[start..end]))
  found + with_all_hyphens(review, end, to, reviews)
}

// "Never too-slow" is rightly apart from "never too slow", so their counts are added up here.
fn typed_counts(reviews: [Typed]) -> Map<Text, (Size, Size)> {
  texts = reviews.map(review => review.map(word => spelled(word).replace(" ", "-")).join(" "))
  var counts = Map<Text, (Size, Size)>()
  for term in terms.count(texts[..texts.size / 2], texts[texts.size / 2..]) {
    var key = term.key
    while key.starts_with("not too ") { key = key.replace("not too ", "not ") }
    edit count = counts.get_or_insert(key, (0, 0))
    count.0 += term.left
    count.1 += term.right
  }

  counts
}

test "the counts are as if every review had typed the hyphens that any does" (seed: u64) {
  for offset in 0..8 {
    reviews = draw_typed(seed +% u64(offset))
    hyphenated = reviews.map(review => with_all_hyphens(review, 0, review.size, reviews))
    expect typed_counts(reviews) == typed_counts(hyphenated)
  }
}
