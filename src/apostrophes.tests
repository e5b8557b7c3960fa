// Negations that lack an apostrophe or have an odd one, and possessives that end in one.
import server/scenarios { CommandResult, run_command }
import ./command { run_with_list, with_tool }
import ./counting { counted, list_of }
import ./terms { count, select }
import ./words

// Negations.

test "a negation that's typed with an accent key is still one" {
  expect counted(["Funny"], ["It wasn´t funny", "It wasn`t funny"]) == "wasn't funny 0:2, funny 1:0"
}

test "a negation with no apostrophe isn't praise" with scenarios {
  input = """
    group,review
    admirers,Funny.
    admirers,Funny.
    doubters,It wasnt funny.
    doubters,I didnt find it funny.
    doubters,It wasn't funny.
    """

  stdout = """
    term          reviews  admirers  doubters    lean
    wasn't funny        3         0         3   0.375
    funny               2         2         0  -0.375

    """

  with_tool(() => {
    expect run_command("--table", input: input) == CommandResult { stdout }
  })
}

test "each negation may lack its apostrophe, in any case of letters" with scenarios {
  input = """
    group,review
    admirers,Warm.
    admirers,Warm.
    doubters,AINT warm.
    doubters,Arent warm.
    doubters,Cant warm.
    doubters,COULDNT warm.
    doubters,Didnt warm.
    doubters,Doesnt warm.
    doubters,DONT warm.
    doubters,Hadnt warm.
    doubters,Hasnt warm.
    doubters,HAVENT warm.
    doubters,Isnt warm.
    doubters,Mustnt warm.
    doubters,NEEDNT warm.
    doubters,Shant warm.
    doubters,Shouldnt warm.
    doubters,WASNT warm.
    doubters,Werent warm.
    doubters,Wont warm.
    doubters,WOULDNT warm.
    """

  stdout = """
    term        reviews  admirers  doubters    lean
    ain't warm       19         0        19   0.475
    warm              2         2         0  -0.475

    """

  with_tool(() => {
    expect run_command("--table --min-reviews 1", input: input) == CommandResult { stdout }
  })
}

test "a negation that's given to --ignore may lack its apostrophe" with scenarios {
  input = """
    group,review
    admirers,Funny.
    admirers,I want cantos.
    admirers,Dont.
    doubters,It wasnt funny.
    doubters,Hardly funny.
    doubters,Isnt moving.
    """

  stdout = """
    term          reviews  admirers  doubters    lean
    cantos              1         1         0  -0.200
    funny               1         1         0  -0.200
    isn't moving        1         0         1   0.200
    want                1         1         0  -0.200

    """

  with_tool(() => {
    expect run_command("--table --min-reviews 1 --ignore 'didnt find it funny'", input: input)
      == CommandResult { stdout }
  })
}

test "a hyphenated word stays one word beside a negation with no apostrophe" with scenarios {
  input = """
    group,review
    admirers,Never-ending.
    admirers,Feel-good.
    doubters,No ending.
    doubters,Not feel-good.
    doubters,It didnt feel good.
    """

  stdout = """
    term              reviews  admirers  doubters    lean
    didn't feel good        1         0         1   0.167
    feel-good               1         1         0  -0.231
    never-ending            1         1         0  -0.231
    no ending               1         0         1   0.167
    not feel-good           1         0         1   0.167

    """

  with_tool(() => {
    expect run_command("--table --min-reviews 1", input: input) == CommandResult { stdout }
  })
}

// These come from the owner's list, and not from english.stet.
const contractions = """
  ain't aren't can't couldn't didn't doesn't don't hadn't hasn't haven't isn't mustn't needn't
  shan't shouldn't wasn't weren't won't wouldn't
  """

// A few words around a contraction, which goes in place of the star.
table Frame  | text: Str {
  alone      | "*"
  negating   | "* slow"
  passing    | "it * find it very slow burn"
  quoted     | "'*' slow"
  twice      | "* * burn"
  in_phrase  | "slow but *"
  hyphenated | "slow-but-wasn't. Slow-burn"
  plain      | "slow burn"
}

data Typing { frame: Frame, is_in_capitals: Bool, lacks_apostrophe: Bool }

fn Typing.text(self, contraction: Str) -> Text {
  word: Text = if @lacks_apostrophe { contraction.replace("'", "") } else { contraction }
  text = @frame.text.replace("*", word)
  if @is_in_capitals { text.upper_ascii() } else { text }
}

fn Typing.corrected(self) -> Typing { Typing { ..self, lacks_apostrophe: false } }

type Typings = List<Typing> where not it.is_empty()

// The table and the poster are made from these terms, so they can't change either.
test "leaving out an apostrophe changes no term" (left: Typings, right: Typings, ignored: Typing) {
  word = each(contractions.words().list())
  typed = count(left.map(it => it.text(word)), right.map(it => it.text(word)))
  correct =
    count(left.map(it => it.corrected().text(word)), right.map(it => it.corrected().text(word)))
  expect typed == correct
  expect select(typed, 1, [ignored.text(word)])
    == select(typed, 1, [ignored.corrected().text(word)])
}

test "a word with no apostrophe counts as the correct spelling when the wording is chosen" {
  expect counted(["Not funny", "Not funny"], ["Wasnt funny", "WASNT funny", "Wasn't funny"])
    == "wasn't funny 2:3"
}

test "a negation that's part of a longer or hyphenated word gains no apostrophe" {
  bare = each(contractions.words().list()).replace("'", "")
  word = each("*s", "*ed", "s*", "*'s", "*-stop", "so-*").replace("*", bare)
  expect Set.of(count(["{word} funny"], ["."]).map(term => term.label)) == Set.of([word, "funny"])
}

test "a word that isn't one of the listed negations gains no apostrophe" {
  word = each("want", "went", "pant", "font", "mightnt", "darent", "cánt", "im", "thats")
  expect words.split(word).map(it => it.spelling) == [word]
}

// Possessives.

test "a possessive that ends in an apostrophe matches a wording" with scenarios {
  input = """
    group,review
    admirers,James' prose.
    admirers,James's prose.
    admirers,The sisters' secret.
    doubters,The sister's secret.
    doubters,"James, prose."
    """

  stdout = """
    term                 reviews  admirers  doubters    lean
    James's prose              2         2         0  -0.286
    The Sisters' Secret        2         1         1   0.067
    james                      1         0         1   0.231
    prose                      1         0         1   0.231

    """

  with_tool(() => {
    expect run_with_list("--table --min-reviews 1", "James's prose\nThe Sisters' Secret\n", input)
      == CommandResult { stdout }
  })
}

test "a possessive's apostrophe is shown inside a term, but not at the end" with scenarios {
  input = """
    group,review
    admirers,The sisters' secret.
    admirers,The sisters' secret.
    admirers,James' was warm.
    doubters,The sister's secret.
    doubters,James' was flat.
    """

  stdout = """
    term             reviews  admirers  doubters    lean
    sisters' secret        3         2         1  -0.059
    james                  2         1         1   0.067

    """

  with_tool(() => {
    expect run_command("--table", input: input) == CommandResult { stdout }
  })
}

// Each of these ends in s, and a star in a setting is where one goes.
table Owner  | text: Str {
  name       | "James"
  plural     | "sisters"
  capitals   | "BOSS"
  hyphenated | "page-turners"
  accented   | "clichés"
}

table Ending | text: Str {
  full       | "'s "
  short      | "' "
  curly      | "’ "
  spaced     | "' \t\u{a0}"
}

table Setting | text: Str {
  alone       | "*prose"
  negated     | "not the *prose"
  inside      | "dark *prose style"
  before_five | "*5 stars"
  before_was  | "*was warm"
  twice       | "**prose"
}

data Possessive { setting: Setting, ending: Ending }

fn Possessive.text(self, owner: Owner) -> Text {
  @setting.text.replace("*", "{owner.text}{@ending.text}")
}

type Possessives = List<Possessive> where not it.is_empty()

// The first of the left group's is also ignored, and the first of the right's is also a wording.
fn possessive_counts(
  owner: Owner,
  left: Possessives,
  right: Possessives,
  has_list: Bool,
) -> Set<(Size, Size, Text)> {
  list = list_of(if has_list { "Zest | {right[0].text(owner)}" } else { "" })
  terms = count(left.map(it => it.text(owner)), right.map(it => it.text(owner)), list)
  Set.of(select(terms, 1, [left[0].text(owner)], list).map(it => (it.left, it.right, it.key)))
}

fn in_full(typed: Possessives) -> Possessives {
  typed.map(it => Possessive { ..it, ending: :full })
}

test "a possessive counts the same without its last s, in a review, a wording or --ignore" (
  owner: Owner,
  left: Possessives,
  right: Possessives,
) {
  has_list = each(false, true)
  expect possessive_counts(owner, left, right, has_list)
    == possessive_counts(owner, in_full(left), in_full(right), has_list)
}
