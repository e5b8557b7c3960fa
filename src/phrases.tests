// Compares the counts with a slow, plain model of NOTES.md's rules for phrases and negations. The
// model shares no code with the program.
import random
import ./terms

// There are only a few, so that they repeat and form phrases. Each one's key is its name.
table Token | is_term: Bool | may_start: Bool | may_link: Bool | may_end: Bool {
  slow      | true          | true            | true           | true
  burn      | true          | true            | true           | true
  plot      | true          | true            | true           | true
  dark      | true          | true            | true           | true
  too       | false         | true            | false          | false
  of        | false         | false           | true           | false
  up        | false         | false           | false          | true
  was       | false         | false           | false          | false
  never     | false         | false           | false          | false
  out       | false         | false           | false          | true
  five      | false         | true            | false          | false
}

// A review, as a list of clauses.
type Draft = List<List<Token>>

fn spelled(tokens: [Token]) -> Text { tokens.map(token => token.name).join(" ") }

fn uses(drafts: [Draft], run: [Token]) -> Int {
  drafts.count(draft => draft.any(clause => " {spelled(clause)} ".contains(" {spelled(run)} ")))
}

fn belongs_together(run: [Token], drafts: [Draft]) -> Bool {
  term_words = run.filter(token => token.is_term)
  if term_words.is_empty() or not run[0].may_start or not run[run.size - 1].may_end { return false }
  if not run[1..run.size - 1].all(token => token.may_link) { return false }
  3 * (uses(drafts, run) - 1) * term_words.size >= term_words.sum(token => uses(drafts, [token]))
}

// Takes out the best phrase, and then does the same on each side of it.
fn pieces(clause: [Token], drafts: [Draft]) -> List<List<Token>> {
  for size in [4, 3, 2] {
    var best: Int? = none, most = 0
    for start in 0..=clause.size - size {
      run = clause[start..start + size]
      if belongs_together(run, drafts) and uses(drafts, run) > most {
        (best, most) = (some(start), uses(drafts, run))
      }
    }

    at = best else continue
    var found = pieces(clause[..at], drafts)
    found.push(clause[at..at + size])
    return found + pieces(clause[at + size..], drafts)
  }

  clause.map(token => List.filled(1, token))
}

fn keys_in(draft: Draft, drafts: [Draft]) -> Set<Text> {
  var keys = Set<Text>()
  for clause in draft {
    var is_negated = false
    for piece in pieces(clause, drafts) {
      if piece.any(token => token.is_term) {
        key = spelled(piece)
        keys.add(if is_negated { "not {key.trim_prefix("too ")}" } else { key })
      }

      // Of these words, a negation passes only "too".
      is_negated = piece == [Token.never] or (is_negated and piece == [Token.too])
    }
  }

  keys
}

// A number after "out of" has no part in any phrase, so it may as well be a filler word.
fn without_scales(clause: [Token]) -> List<Token> {
  List.filled_by(clause.size, at => {
    if clause[..=at].last_items(3) == [Token.out, Token.of, Token.five] {
      Token.was
    } else {
      clause[at]
    }
  })
}

fn model_counts(written: [Draft], left_size: Int) -> Map<Text, (Size, Size)> {
  drafts = written.map(draft => draft.map(clause => without_scales(clause)))
  var counts = Map<Text, (Size, Size)>()
  for at, draft in drafts {
    for key in keys_in(draft, drafts) {
      edit count = counts.get_or_insert(key, (0, 0))
      if at < left_size { count.0 += 1 } else { count.1 += 1 }
    }
  }

  counts
}

// The reviews quote parts of one saying, so that long phrases and ties are common.
fn draw_drafts(seed: u64, opening: [Token]) -> List<Draft> {
  var rng = random.new(seed)
  saying = opening + List.filled_by(8 - opening.size, _ => Token.all[rng.below(Token.all.size)])
  List.filled_by(2 + rng.below(8), _ => {
    List.filled_by(1 + rng.below(2), _ => {
      start = rng.below(saying.size)
      copy saying[start..].first_items(1 + rng.below(saying.size))
    })
  })
}

fn expect_model_counts(drafts: [Draft]) {
  reviews = drafts.map(draft => draft.map(clause => spelled(clause)).join(". "))
  half = drafts.size / 2
  counted = terms.count(reviews[..half], reviews[half..])
  expect Map.of(counted, term => (term.key, (term.left, term.right))) == model_counts(drafts, half)
}

test "the counts are those of a plain model" (seed: u64) {
  for offset in 0..8 { expect_model_counts(draw_drafts(seed +% u64(offset), [])) }
}

test "so they are when some reviews have \"out of\" before a number" (seed: u64) {
  for offset in 0..8 {
    expect_model_counts(draw_drafts(seed +% u64(offset), [Token.out, Token.of, Token.five]))
  }
}

test "a phrase needs a third of its words' reviews, not counting its first" {
  together: Draft = [[Token.slow, Token.burn]]
  apart: Draft = [[Token.slow], [Token.burn]]
  expect_model_counts(List.filled(each(2..=4), together) + List.filled(each(0..=6), apart))
}

test "a phrase has four words at most, and the earlier of two equals wins" {
  counted = terms.count(["Slow dark plot burn up"], ["Slow dark plot burn up"])
  expect counted.map(term => term.label) == ["slow dark plot burn"]
}
