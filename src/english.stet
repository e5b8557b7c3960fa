// Which English words say something by themselves, and where the others may stand in a phrase.

pub type Role =
  | content   // It can be a term by itself, or any part of a phrase.
  | opener    // It can start a phrase, as in "too long".
  | link      // It can be inside a phrase, as in "waste of time".
  | closer    // It can end a phrase, as in "gave up".
  | negation  // It joins the term that follows it, as in "not funny".
  | filler    // It's too common to say anything about a book.
  | mark      // It's punctuation or a line break, which no phrase or negation crosses.

const numbers = word_set("one two three four five six seven eight nine ten")
const openers = word_set("nothing too well").union(numbers)
const links = word_set("a an and at by for in it me my of on the to")
const negations = word_set("cannot hardly neither never no nor not")
const closers = word_set("away down off out over up")

const fillers = word_set("""
  about above across actually after again against all almost along already also although always am
  among another any anyone anything are around as back be became because become becomes been before
  behind being below between bit both but came can come comes could did do does doing done during
  each either else enough especially even ever every everyone everything feel feels felt few find
  finds found from further get gets getting go goes going gone got had has have having he her here
  hers herself him himself his how however i if indeed instead into is its itself just least less
  let lot lots made make makes making many may maybe might mine more most much must myself nobody
  none now often once only onto or other others our ours own particularly perhaps quite rather
  really said same say says seem seemed seems shall she should simply since so some someone
  something sometimes still such than that their theirs them themselves then there these they thing
  things this those though through throughout till toward towards under until upon us very was way
  we went were what when where whether which while who whom whose why will with within without would
  yet you your yours yourself
  """)

const softeners = word_set("""
  a all an any as at even feel much my particularly quite really seem so that the too very
  """)

const contractions = ["'s", "'d", "'m", "'ll", "'re", "'ve"]

const bare_negations = word_set("""
  aint arent cant couldnt didnt doesnt dont hadnt hasnt havent isnt mustnt neednt shant shouldnt
  wasnt werent wont wouldnt
  """)

fn word_set(list: Str) -> Set<Text> {
  var set = Set<Text>()
  for word in list.words() { set.add(word) }
  set
}

// Puts back the apostrophe that was left out of a negation, as in "wasnt".
pub fn with_apostrophe(take word: Text) -> Text {
  if bare_negations.has(word) { "{word.trim_suffix("t")}'t" } else { word }
}

pub fn role(spelling: Str) -> Role {
  // A negation can't pass its own term, or another negation.
  claim if may_be_passed(spelling) { result is not :content | :negation }

  if openers.has(spelling) { return :opener }
  if links.has(spelling) { return :link }
  if closers.has(spelling) { return :closer }
  if may_be_passed(spelling) { return :filler }
  if negations.has(spelling) or spelling.ends_with("n't") { return :negation }
  word = without_contraction(spelling)
  is_common = fillers.has(word) or openers.has(word) or links.has(word) or negations.has(word)
  if is_common or word.size == 1 { :filler } else { :content }
}

pub fn is_number_word(spelling: Str) -> Bool { numbers.has(spelling) }

// A negation reaches past these, as in "not a very good". It doesn't reach past "only" or "just".
pub fn passes_negation(spelling: Str) -> Bool { softeners.has(spelling) }

// It also reaches past these pairs, as in "didn't find it funny", but past neither word alone.
pub fn pair_passes_negation(first: Str, second: Str) -> Bool {
  starts_pair(first) and ends_pair(second)
}

fn starts_pair(spelling: Str) -> Bool { spelling is "find" | "found" }
fn ends_pair(spelling: Str) -> Bool { spelling is "it" | "this" | "them" }

pub fn may_be_passed(spelling: Str) -> Bool {
  passes_negation(spelling) or starts_pair(spelling) or ends_pair(spelling)
}

fn without_contraction(spelling: Str) -> Str {
  for ending in contractions {
    if spelling.strip_suffix(ending) is some(rest) { return rest }
  }

  spelling
}

expect role(each("plot", "author's", "so-so", "本")) == :content
expect role(each("was", "it's", "one's", "i've", "x")) == :filler
expect role(each("not", "wouldn't")) == :negation
expect ["too", "of", "up"].map(word => role(word)) == [Role.opener, Role.link, Role.closer]
