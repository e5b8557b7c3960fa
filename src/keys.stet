// A key is the text that all the ways of writing a term share. Its rules are all here, so no other
// module adds to a key or takes one apart, once `variants.key` has made each word's.
//
// - It has a part for each word, and for each part of a hyphenated word, with a space between. So
//   "plot twists" and "plot-twist" are both "plot twist".
// - A negated term's begins with "not ", however it was negated. So "wasn't very warm" is "not
//   warm". Any key that begins so is read as negated, which is how "not-warm" joins that term, and
//   why `variants.is_own_stem` keeps "Notting" from becoming "not".
// - A listed term's is a bar and the line's first wording, as in "|Warm". No word has a bar, so
//   it's never the key of a term that isn't listed. Its negation is "not |Warm".
import ./negations { is_passed, reach, reaches, skip_passed }
import ./words { Word }

// Returns the key of the term that these words count for, unless the list has them.
pub fn of_term(run: [Word]) -> Text {
  claim if run[0].role != :negation { result == of_words(run) }
  claim every at in 0..run.size {
    if reaches(run, 0, at) and not is_passed(run, at) { result == "not {of_words(run[at..])}" }
  }

  if run[0].role != :negation { return of_words(run) }
  negated(of_words(run[reach(run, 0)..]))
}

// Takes the words as they stand, so a negation and the words that it passes each have their parts.
pub fn of_words(run: [Word]) -> Text { run.map(word => word.key).join(" ") }

pub fn listed(first_wording: Str) -> Text { "|{first_wording}" }

const negation = "not"

pub fn negated(key: Str) -> Text { "{negation} {key}" }

// Returns none unless the key is negated.
fn without_negation(key: Str) -> Str? { (try key.strip_prefix(negation)).strip_prefix(" ") }

pub fn parts(key: Str) -> Parts { key.split(' ') }

pub fn part_count(key: Str) -> Int { parts(key).count() }

// A term is as long as its parts, less any negation, so all of its variants are equally long.
pub fn length(key: Str) -> Int { part_count(without_negation(key) else key) }

// Returns the key of each term that this may be a negation of, the longest first. "Not too long"
// may negate "too long" or "long", and "not-funny" negates "funny".
pub fn negated_by(run: [Word]) -> List<Text> {
  if run[0].role != :negation {
    return if without_negation(of_words(run)) is some(key) { [key] } else { [] }
  }

  List.filled_by(min(reach(run, 0), run.size - 1), passed => of_term(run[1 + passed..]))
}

// Returns each key that a negation of these words may have. A negation passes the "feel" of "feel
// good" but not of "feel-good", so there are two for either.
pub fn of_negations(text: Str) -> List<Text> {
  run = words.without_marks(words.split(text))
  unhyphenated = words.split(words.spelled(run).replace("-", " "))
  every_part = parts(of_words(run)).list()
  List.filled_by(
    skip_passed(unhyphenated, 0) + 1,
    passed => negated(every_part[passed..].join(" ")),
  )
}

// Begins a key that a search makes longer, a word at a time, with `add_word`.
pub fn begin(is_negated: Bool) -> Text {
  if is_negated { negation } else { "" }
}

pub fn add_word(edit key: Text, word: Word) {
  if not key.is_empty() { key.push(' ') }
  key.add(word.key)
}

// Whether one of the `sorted` keys is this one with more parts. It would be the next in order,
// since a space sorts before anything that's in a word.
pub fn has_longer(sorted: [Text], key: Str) -> Bool {
  next = sorted.get(sorted.partition_point(other => other <= key)) else return false
  next.strip_prefix(key) is some(rest) and rest.starts_with(" ")
}
