// The shop's list of terms. Each line is one term, and gives the wordings that count for it.
import unicode
import ./keys
import ./negations
import ./spans { Span }
import ./words { Word }

data Wording { text: Text, key: Text, marks: List<Mark> }

// A mark's place is counted from the end, since a negation may add words at the start. The parts of
// a hyphenated word count there.
data Mark { spelling: Text, words_after: Int }

fn marks_in(run: [Word]) -> List<Mark> {
  var marks = List<Mark>(), words_after = 0
  for word in reverse run {
    if word.role == :mark {
      marks.push(Mark { spelling: word.spelling, words_after })
    } else {
      words_after += keys.part_count(word.key)
    }
  }

  marks
}

// A wording is on one line of the list, so none has a line break among its marks.
fn Wording.may_cross(self, run: [Word]) -> Bool { marks_in(run).all(mark => @marks.has(mark)) }

// The wordings that are variants of each other, which all have to be on one line.
data Entry {
  line_number: Int,
  label: Text,  // The line's first wording.
  wordings: List<Wording> = [],
}

pub type TermList {
  pub readonly wordings: Set<Text> = Set(),  // As they're typed, in the list's order.
  entries: Map<Text, Entry> = Map(),
  sorted_keys: List<Text> = [],  // The keys of the entries.
}

pub fn TermList.new() -> TermList { TermList {} }

// The term that the list gives to some words.
pub data Listing {
  key: Text,
  label: Text?,          // A line's negated term has none, and is shown as the reviews word it.
  wordings: List<Text>,  // Those that the words match or negate. They're variants of each other.
}

// Returns none unless the whole piece is a wording or its negation. A wording that begins with a
// negation is found first, so it counts for its own line.
pub fn TermList.find(self, piece: [Word]) -> Listing? {
  if @entries.is_empty() { return none }
  said = words.without_marks(piece)
  if @listing(keys.of_term(said), piece) is some(plain) { return plain }
  for key in keys.negated_by(said) {
    plain = @listing(key, piece) else continue
    return Listing { key: keys.negated(plain.key), label: none, wordings: plain.wordings }
  }

  none
}

// Returns none unless a wording has this key, and may cross the marks in the run.
fn TermList.listing(self, key: Str, run: [Word]) -> Listing? {
  entry = try @entries.get(key)
  wordings = entry.wordings.filter(wording => wording.may_cross(run)).map(wording => wording.text)
  if wordings.is_empty() { return none }
  Listing { key: keys.listed(entry.label), label: entry.label, wordings }
}

// Returns each place where a wording of several words matches, the longest first and then the
// earliest. For a wording that begins with a negation, those are the words that the negation
// reaches.
pub fn TermList.matches(self, review: [Word]) -> List<Span> {
  claim every span in result { 0 <= span.start and span.end <= review.size }

  if @entries.is_empty() { return [] }
  places = List.filled_by(review.size, at => at).filter(at => review[at].role != :mark)
  @search(words.without_marks(review))
    .filter_map(hit => @match_of(hit, review, places))
    .sorted_by(found => (-found.length, found.span.start))
    .map(found => found.span)
}

// Some words that have the key of a wording. They're numbered with the review's marks left out.
data Hit {
  key: Text,
  start: Int,
  reached: Int,  // The word that a negation at `start` reaches, or else just `start`.
  last: Int,
}

// Finds every run of words that has the key of a wording, whatever marks were between them.
fn TermList.search(self, said: [Word]) -> List<Hit> {
  var hits = List<Hit>()
  for start, word in said {
    is_negated = word.role == :negation
    reached = if is_negated { negations.reach(said, start) } else { start }
    var key = keys.begin(is_negated)
    for last in reached..said.size {
      keys.add_word(edit key, said[last])
      if @entries.has(key) { hits.push(Hit { key, start, reached, last }) }
      if not keys.has_longer(@sorted_keys, key) { break }
    }
  }

  hits
}

data Match { span: Span, length: Int }

// Returns the words of a hit that are to be kept whole. There are none if its punctuation isn't the
// wording's, or if it's one word. `places` has where each word that isn't a mark is in the review.
fn TermList.match_of(self, hit: Hit, review: [Word], places: [Int]) -> Match? {
  claim if result is some(found) { 0 <= found.span.start and found.span.end <= review.size }

  (start, reached, end) = (places[hit.start], places[hit.reached], places[hit.last] + 1)
  run = review[start..end]
  if @listing(hit.key, run) is none or not words.has_content(run) { return none }
  length = keys.length(hit.key)

  // A negation crosses no mark by itself, so all of a wording such as "No, thanks" is kept.
  is_cut_off = review[start..reached].any(word => word.role == :mark)
  if is_cut_off { return Match { span: Span { start, end }, length } }
  if length > 1 { Match { span: Span { start: reached, end }, length } } else { none }
}

pub type Fault =
  | empty_wording
  | no_term_word(Text)
  | late_negation(Text)
  | on_earlier_line(Text)
  | with_negation(wording: Text, negation: Text)

pub data Problem { line_number: Int, fault: Fault }

pub fn Problem.message(self) -> Text {
  reason: Text = match @fault {
    :empty_wording => "a wording is empty"
    :no_term_word(wording) => "\"{wording}\" has no word that could be a term by itself"
    :late_negation(wording) => "\"{wording}\" has a negation that isn't at its start"
    :on_earlier_line(wording) => "\"{wording}\" or a variant of it is on an earlier line"
    :with_negation(wording, negation) => "\"{negation}\" is a negation of \"{wording}\""
  }

  "line {@line_number}: {reason}"
}

pub fn parse(text: Str) -> TermList {
  var list = TermList()
  for at, line in words.lines(text.trim_prefix("\u{feff}")) {
    typed = unicode.trim(line)
    if typed.is_empty() or typed.starts_with("#") { continue }
    line_number = at + 1
    list.add_line(typed, line_number) catch fault { fail Problem { line_number, fault } }
  }

  list.sorted_keys = list.entries.keys().sorted()
  list
}

fn read_wording(text: Str) -> Wording {
  if text.is_empty() { fail Fault.empty_wording }
  run = words.split(text)
  said = words.without_marks(run)
  if not words.has_content(said) { fail Fault.no_term_word(text) }
  if said[1..].any(word => word.role == :negation) { fail Fault.late_negation(text) }
  Wording { text, key: keys.of_term(said), marks: marks_in(run) }
}

fn TermList.add_line(edit self, line: Str, line_number: Int) {
  wordings = line.split('|').list().map(text => read_wording(unicode.trim(text)))
  for wording in wordings {
    edit entry = @entries.get_or_insert(wording.key, Entry { line_number, label: wordings[0].text })
    if entry.line_number != line_number { fail Fault.on_earlier_line(wording.text) }
    if @wordings.has(wording.text) { continue }
    @wordings.add(wording.text)
    entry.wordings.push(wording)
  }

  texts = Map.of(wordings, wording => (wording.key, wording.text))
  for wording in wordings {
    for key in keys.of_negations(wording.text) {
      if texts.get(key) is some(negation) { fail Fault.with_negation(wording.text, negation) }
    }
  }
}
