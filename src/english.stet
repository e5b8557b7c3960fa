// Which English words say something by themselves.

pub type Role =
  | content  // It can be a term.
  | filler   // It's too common to say anything about a book.

const fillers = word_set("""
  a about above across actually after again against all almost along already also although always
  am among an and another any anyone anything are around as at away back be became because become
  becomes been before behind being below between bit both but by came can cannot come comes could
  did do does doing done down during each either else enough especially even ever every everyone
  everything feel feels felt few find finds for found from further get gets getting go goes going
  gone got had has have having he her here hers herself him himself his how however i if in indeed
  instead into is it its itself just least less let lot lots made make makes making many may maybe
  me might mine more most much must my myself neither never no nobody none nor not nothing now of
  off often on once one only onto or other others our ours out over own particularly perhaps quite
  rather really said same say says seem seemed seems shall she should simply since so some someone
  something sometimes still such than that the their theirs them themselves then there these they
  thing things this those though through throughout till to too toward towards two under until up
  upon us very was way we well went were what when where whether which while who whom whose why will
  with within without would yet you your yours yourself
  """)

const contractions = ["'s", "'d", "'m", "'ll", "'re", "'ve"]

fn word_set(list: Str) -> Set<Text> {
  var set = Set<Text>()
  for word in list.words() { set.add(word) }
  set
}

pub fn role(spelling: Str) -> Role {
  word = without_contraction(spelling)
  if fillers.has(word) or word.size == 1 or word.ends_with("n't") { :filler } else { :content }
}

fn without_contraction(spelling: Str) -> Str {
  for ending in contractions {
    if spelling.strip_suffix(ending) is some(rest) { return rest }
  }

  spelling
}

expect role(each("plot", "author's", "so-so", "本")) == :content
expect role(each("the", "it's", "i've", "x", "wouldn't")) == :filler
