// Splits a review into words, and the marks between them.
import unicode
import ./english { Role }
import ./variants

// A word, or else all the punctuation and line breaks between two words, without the spaces.
pub type Word {
  pub readonly spelling: Text,  // In lower case, as it would be shown.
  pub readonly key: Text,       // The same for all of its variants. A mark has none.
  pub readonly role: Role,
  is_possessive: Bool = false,  // An apostrophe joins it to the next word, as in "sisters' secret".
}
  claim if english.may_be_passed(@spelling) { @role is not :content | :negation }
  claim if @is_number() { @role is :opener | :filler }

// It's in figures, or is a word from "one" to "ten". A hyphenated word, even "4-5", isn't a number.
pub fn Word.is_number(self) -> Bool {
  @role != :mark
    and (english.is_number_word(@spelling) or not (has_letter(@spelling) or @spelling.has('-')))
}

// Returns the words, with a mark wherever there's more than a space between two of them.
pub fn split(review: Str) -> List<Word> {
  chars = normalize(review)
  var found = List<Word>(), marks = "", at = 0
  while at < chars.size {
    end = word_end(chars, at)
    if end > at {
      if not marks.is_empty() { found.push(mark_of(replace(edit marks, ""))) }
      is_possessive = is_possessive_at(chars, end)
      found.push(word_of(chars[at..end], is_possessive))
      at = if is_possessive { end + 1 } else { end }
    } else {
      if is_mark(chars[at]) and not found.is_empty() { marks.push_char(chars[at]) }
      at += 1
    }
  }

  found
}

pub fn without_marks(run: [Word]) -> List<Word> { run.filter(word => word.role != :mark) }

// Returns the words as they're shown, with a space between them and no marks.
pub fn spelled(run: [Word]) -> Text {
  var text = "", gap: Str = ""
  for word in run {
    if word.role == :mark { continue }
    text.add(gap)
    text.add(word.spelling)
    gap = if word.is_possessive { "' " } else { " " }
  }

  text
}

// Splits a text at every kind of line break.
pub fn lines(text: Str) -> List<Text> {
  var found = List<Text>(), line = ""
  for c in text.replace("\r\n", "\n").chars {
    if is_line_break(c) { found.push(replace(edit line, "")) } else { line.push_char(c) }
  }

  found + [line]
}

// Removes the differences that depend on how a review was typed.
fn normalize(review: Str) -> List<Char> {
  // The acute accent is replaced first, since NFKC would make it a space and a mark.
  unicode.lower(without_styles(review.replace("´", "'"))).char_list().filter_map(c => match c {
    '’' | '‘' | '‛' | 'ʼ' | '`' | '′' => some('\'')
    '‐' => some('-')
    else => if unicode.is_default_ignorable(c) { none } else { some(c) }
  })
}

// This is NFKC, except that it leaves a fraction alone. Otherwise "4½" would read as "41/2".
fn without_styles(review: Str) -> Text {
  var plain = "", start = 0
  for (at, c) in unicode.char_indices(review) {
    if not is_fraction(c) { continue }
    plain.add("{unicode.nfkc(review[start..at])}{c}")
    start = at + c.utf8_size()
  }

  plain + unicode.nfkc(review[start..])
}

// Returns `start` if no word starts there.
fn word_end(chars: [Char], start: Int) -> Int {
  if not is_letter_or_digit(chars[start]) { return start }
  var end = start + 1
  while end < chars.size and continues_word(chars, end) { end += 1 }
  end
}

fn continues_word(chars: [Char], at: Int) -> Bool {
  // An apostrophe or a hyphen is part of a word only if more of the word follows it.
  if chars[at] is '\'' | '-' {
    return chars.get(at + 1) is some(next) and is_letter_or_digit(next)
  }

  // A number stays whole, or "2.5 stars" would count for "5 stars".
  if chars[at] is '.' | ',' | '/' | '\u{2044}' | '–' {
    return is_digit(chars[at - 1]) and chars.get(at + 1) is some(next) and is_digit(next)
  }

  is_letter_or_digit(chars[at]) or unicode.category(chars[at]) is :nonspacing_mark | :spacing_mark
}

// Whether the word that ends here has a final s, and then an apostrophe, spaces and another word.
fn is_possessive_at(chars: [Char], end: Int) -> Bool {
  ['s', '\'', ..] = chars[end - 1..] else return false
  rest = chars[end + 1..]
  next = rest.find_where(c => is_line_break(c) or not c.is_space()) else return false
  next > 0 and is_letter_or_digit(rest[next])
}

fn has_letter(spelling: Str) -> Bool { spelling.chars.any(c => unicode.is_letter(c)) }
fn is_letter_or_digit(c: Char) -> Bool { unicode.is_letter(c) or is_digit(c) }
fn is_digit(c: Char) -> Bool { unicode.is_digit(c) or is_fraction(c) }
fn is_fraction(c: Char) -> Bool { c is '¼'..='¾' | '⅐'..='⅞' }

// A line break counts, since it often stands in for a full stop in a short review.
fn is_mark(c: Char) -> Bool { is_line_break(c) or not c.is_space() }

// Text that's pasted from a word processor or an old spreadsheet has other breaks than a line feed.
fn is_line_break(c: Char) -> Bool { c is '\n'..='\r' | '\u{85}' | '\u{2028}' | '\u{2029}' }

fn word_of(chars: [Char], is_possessive: Bool) -> Word {
  var typed = ""
  for c in chars { typed.push_char(c) }
  spelling = english.with_apostrophe(typed)
  role = if has_letter(spelling) { english.role(spelling) } else { Role.filler }
  Word { spelling, key: variants.key(spelling), role, is_possessive }
}

fn mark_of(take spelling: Text) -> Word { Word { spelling, key: "", role: :mark } }

pub fn has_content(run: [Word]) -> Bool { run.any(word => word.role == :content) }
