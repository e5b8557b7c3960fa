import ./counting { counted, list_of, listed }
import ./denials { Denial, Subject }

test "a review counts once per term" {
  expect counted(["Dull, dull, DULL.", "The plot is dull"], ["What a plot!"])
    == "dull 2:0, plot 1:1"
}

test "reviews that are all filler have no terms" {
  expect counted(["It was."], ["So is this, 100%"]) == ""
}

test "a term's lean goes by the sizes of the groups" {
  expect count(["Warm"], ["Warm", "Warm", "So", "So"]).map(term => term.lean) == [-125]
}

test "variants are one term, under the spelling that the most reviews use" {
  expect counted(["Bored, bored, bored.", "Boring!"], ["Boring. It bores me"]) == "boring 2:1"
  expect counted(["The stories"], ["The story"]) == "story 1:1"
}

test "a phrase absorbs its words, but only where it occurs" {
  expect counted(["A slow burn.", "Slow burn, slow burn!"], ["The slow burn is slow."])
    == "slow burn 2:1, slow 0:1"
}

test "one review can't make a phrase" {
  expect counted(["Red barn. Red barn. Red barn."], ["."]) == "barn 1:0, red 1:0"
}

test "words that are usually apart aren't a phrase" {
  expect counted(["Great book", "Great book"], ["A book", "A book", "Great", "Great"])
    == "book 2:2, great 2:2"
}

test "a phrase doesn't cross punctuation or a filler word" {
  review = each("Warm, funny", "Warm but funny", "Warm\nfunny")
  expect counted([review, review], [review]) == "funny 2:1, warm 2:1"
}

test "small words can be part of a phrase" {
  expect counted(["It's a waste of time.", "Too long, I gave up"], ["What a waste of time"])
    == "waste of time 1:1, gave 1:0, long 1:0"
  expect counted(["Too long, I gave up"], ["Far, far too long; gave up."])
    == "gave up 1:1, too long 1:1, far 0:1"
  expect counted(["Five stars", "Five stars. Three!"], ["Nothing happens", "Nothing happened"])
    == "five stars 2:0, nothing happens 0:2"
}

test "a phrase's variants are folded, with or without a hyphen" {
  expect counted(["Plot twists", "The plot twist"], ["Plot twists"]) == "plot twists 2:1"
  expect counted(["Well-written", "Well written"], ["It's well written"]) == "well written 2:1"
}

test "of two phrases that overlap, the longer wins, and then the more used" {
  expect counted(["Small town life"], ["Small town life"]) == "small town life 1:1"
  expect counted(["Dark plot-twist", "Dark-plot", "Plot twist"], ["Dark plot twist"])
    == "dark plot twist 1:1, dark-plot 1:0, plot twist 1:0"
  expect counted(["Plot-twist", "Dark-plot", "Plot twist"], ["Dark plot twist"])
    == "plot twist 2:1, dark 0:1, dark-plot 1:0"
}

test "spaced words are in a longer phrase just as the hyphenated word is" {
  expect counted(List.filled(4, "A feel-good story."), List.filled(4, "A feel good story."))
    == "feel good story 4:4"
}

test "a set of spaced words is used by the reviews that hyphenate it and those that don't" {
  admirers: List<Text> = ["Feel-good", "Feel good", "Feel good", "Feel good story"]
  expect counted(admirers, ["Good-story", "Good-story"])
    == "feel good 4:0, good-story 0:2, story 1:0"
}

test "a compound may have any length, and be partly hyphenated or in another variant" {
  typed = each("Blinks and you missed it", "Blink-and you miss-it")
  terms = count(["Blink-and-you-miss-it cameo"], ["{typed} cameos"])
  expect terms.map(term => (term.left, term.right)) == [(1, 1)]
}

test "of two compounds that overlap, the longer wins, and then the earlier of two equals" {
  expect counted(["Dark-plot", "Dark-plot", "Plot-of-joy"], ["Dark plot of joy"])
    == "dark-plot 2:0, plot of joy 1:1, dark 0:1"
  expect counted(["Dark-plot", "Plot-twist"], ["Dark plot twist"])
    == "dark plot 1:1, plot-twist 1:0, twist 0:1"
}

test "a detected phrase doesn't split a compound, however it's typed" {
  compound = each("slow-burn", "slow burn")
  expect counted(["Slow-burn", "Burn love story", "Burn love story"], ["{compound} love story"])
    == "burn love story 2:0, {compound} 1:1, love story 0:1"
}

test "small words alone aren't a compound, even in a longer phrase" {
  expect counted(["One-off story", "One-off story"], ["One off story"])
    == "one-off story 2:0, story 0:1"
}

test "a compound whose first word a negation passes stays whole, even in a longer phrase" {
  expect counted(["My-cup-of-green-tea"], ["Not my cup of green tea"])
    == "my-cup-of-green-tea 1:0, not my cup of green tea 0:1"
  expect counted(["Feel-good story", "Feel-good story"], ["Not a feel good story"])
    == "feel-good story 2:0, not a feel good story 0:1"
}

test "it still wins an overlap there" {
  expect counted(["Too-dark-plot", "Plot-twist"], ["Never too dark plot twist"])
    == "never too dark plot 0:1, plot-twist 1:0, too-dark-plot 1:0, twist 0:1"
}

test "a compound may have a negation that reaches no term, even in a longer phrase" {
  expect counted(["Blue forget-me-not"], ["Blue forget me not"]) == "blue forget me not 1:1"
}

test "a compound takes no negation from a detected phrase that starts inside it" {
  expect counted(
    ["Slow-but-not-well", "Well written", "Well written"],
    ["Slow but not well written"],
  ) == "well written 2:0, not well written 0:1, slow 0:1, slow-but-not-well 1:0"
}

test "one reviewer's hyphens don't take a negation from another's term" {
  expect counted(["Forget-me-not"], ["Forget me not funny"])
    == "forget 0:1, forget-me-not 1:0, not funny 0:1"
  expect counted(["Not-funny-at-all"], ["Not funny. Not funny at all."])
    == "not funny 0:1, not-funny-at-all 1:0"
}

test "a phrase keeps a negation that reaches no term" {
  expect counted(["Forget-me-not"], ["The forget me not was blue"]) == "forget me not 1:1, blue 0:1"
}

// There are only a few, so that they repeat and form phrases.
table Token | text: Str {
  slow      | " slow"
  burn      | " burn"
  plot      | " plot"
  of        | " of"
  too       | " too"
  up        | " up"
  was       | " was"
  never     | " never"
  stop      | "."
}

fn review_of(tokens: [Token]) -> Text { tokens.map(token => token.text).join("") }

// A group with no reviews is refused when the file is read.
type Drafts = List<List<Token>> where not it.is_empty()

test "repeating what a review says changes nothing" (left: Drafts, right: Drafts) {
  once = left.map(tokens => review_of(tokens))
  others = right.map(tokens => review_of(tokens))
  expect count(once.map(review => "{review}. {review}"), others) == count(once, others)
}

test "the order of the reviews changes nothing" (left: Drafts, right: Drafts) {
  first = left.map(tokens => review_of(tokens))
  second = right.map(tokens => review_of(tokens))
  expect count(first.reversed(), second.reversed()) == count(first, second)
}

test "each occurrence of a word is in exactly one term" (drafts: [List<Token>]) {
  reviews = drafts.map(tokens => words.split(review_of(tokens)))
  usage = Usage.of(reviews)
  for at, review in reviews {
    spelled = mentions(review, usage, TermList()).map(mention => mention.spelling).join(" ")
    for token in [Token.slow, Token.burn, Token.plot] {
      expect spelled.count(token.name) == drafts[at].count(other => other == token)
    }
  }
}

test "a negation keeps its term, whatever is hyphenated around it" (denial: Denial) {
  subject = each(Subject.all)
  negated = "{denial.text()} {subject.text}"
  review = "slow but {negated} at all"

  // The negation is the third word, so every one of these runs has it.
  run = review.words().list()[each(0..=2)..].first_items(each(3, 4))
  terms = count([subject.hyphenated(), run.join("-")], [review])
  expect Set.of(terms.filter(term => term.right > 0).map(term => term.label))
    == Set.of(["slow", negated])
}

test "a line's wordings are one term, shown as the first is typed" {
  expect listed("So LOVELY! | beautiful | gorgeous", ["Beautiful. Gorgeous."], ["Gorgeous"])
    == "So LOVELY! 1:1"
}

test "a listed term is sorted as if in lower case" {
  expect listed("Zany\nÉlan\nApt", ["Zany, élan, warm, apt"], ["Ébloui"])
    == "Apt 1:0, warm 1:0, Zany 1:0, ébloui 0:1, Élan 1:0"
}

test "a wording of one word takes nothing out of a phrase or a hyphenated word" {
  expect listed("slow | sluggish", ["Slow burn", "Slow-burning"], ["Sluggish", "Slowed"])
    == "slow 0:2, slow burn 2:0"
}

test "a small word doesn't count for a wording that it only stems like" {
  expect listed("willing | keen", ["I will"], ["Keen"]) == "willing 0:1"
}

test "the negations of a line's wordings are one term, apart from the plain one" (denial: Denial) {
  doubts = ["{denial.text()} gorgeous. Not-beautiful.", "Not beautiful", "Not beautiful"]
  expect listed("Gorgeous | beautiful", ["Beautiful"], doubts) == "not beautiful 0:3, Gorgeous 1:0"
}

test "a negated wording counts for its own line, however it's negated" (a: Denial, b: Denial) {
  list = "funny | witty\nDull | {a.text()} funny"
  expect listed(list, ["Funny", "Not dull"], ["{b.text()} funny", "Not-funny", "Not witty"])
    == "Dull 0:2, funny 1:0, not dull 1:0, not witty 0:1"
}

test "a line that begins with a negated wording is apart from another's negated term" {
  expect listed("funny | witty\nNot funny", ["Not witty"], ["Hardly funny"])
    == "Not funny 0:1, not witty 1:0"
}

test "a wording of several words is kept whole, at any length, even in one review" {
  wording = each("slow burn", "in love", "love it", "the best book that I have read all year")
  expect listed(wording, ["Wow {wording} again"], ["."]) == "{wording} 1:0, wow 1:0"
}

test "it matches whole words and their variants, hyphenated or not" {
  wording = each("slow burn", "slow-burn")
  expect listed(wording, ["Slow-burning", "SLOW burns"], ["Slow burner", "Slow-burn-out"])
    == "{wording} 2:0, burner 0:1, slow 0:1, slow-burn-out 0:1"
}

test "it beats a detected phrase, and the words left over count as usual" {
  review = each("Slow burn love story", "Slow-burn love story")
  expect listed("slow burn", [review, review], [review]) == "love story 2:1, slow burn 2:1"
  expect listed("burn love", ["Slow burn love story"], ["Slow burn love story"])
    == "burn love 1:1, slow 1:1, story 1:1"
}

test "it beats a compound that's typed with spaces, and another may have the words left over" {
  expect listed("so dark", ["Dark-plot", "Dark-plot", "Plot-twist"], ["So dark plot twist"])
    == "dark-plot 2:0, plot twist 1:1, so dark 0:1"
}

test "its words still help to make a detected phrase elsewhere" {
  expect listed("dark love", ["Dark love story"], ["Love story"])
    == "dark love 1:0, love story 0:1, story 1:0"
}

test "of two wordings that overlap, the one with more words wins, and then the earlier" {
  expect listed("extraordinary plot\nplot of joy", ["Extraordinary plot of joy"], ["."])
    == "extraordinary 1:0, plot of joy 1:0"
  expect listed("dark red plot\nplot of joy", ["Dark red plot of-joy"], ["."])
    == "dark red plot 1:0, of-joy 1:0"
  expect listed("dark plot\nplot of joy", ["Dark plot of-joy"], ["."])
    == "dark 1:0, plot of joy 1:0"
}

test "a negation reaches a wording, even one that begins with a small word" (denial: Denial) {
  wording = each("slow burn", "a waste of time", "in love", "too long", "it girl", "feel good")
  negated = "{denial.text()} {wording}"
  expect listed("Zest | {wording}", ["Zest"], [negated, negated, "Not zest"])
    == "{negated} 0:3, Zest 1:0"
}

test "the words of a negated wording are kept whole only where they're negated" (denial: Denial) {
  doubt = "{denial.text()} get into the story"
  expect listed("Dull | couldn't get into the story", ["I did get into the story"], [doubt])
    == "Dull 0:1, story 1:0"
}

test "a negated wording of one word takes nothing out of a phrase" {
  expect listed("Dull | not funny", ["Funny-story"], ["Not a funny story", "Not funny"])
    == "Dull 0:1, funny-story 1:0, not a funny story 0:1"
}

test "a negated wording is as long as the words that it reaches" {
  list = "didn't really love it\nit all ends"
  expect listed(list, ["I didn't really love it all ends"], ["."])
    == "didn't really love 1:0, it all ends 1:0"
}

test "a negated wording beats the negation of a longer one that begins with small words" {
  expect listed("a waste of time\nWorthy | no waste of time", ["Not a waste of time"], ["."])
    == "Worthy 1:0"
}

test "a hyphenated wording takes no negation from its term, and no run of small words" {
  list = "Forget-me-not\nNever-ending\nOne-off"
  expect listed(list, ["A forget me not. Never-ending. One-off"], ["Forget me not funny"])
    == "forget 0:1, Forget-me-not 1:0, Never-ending 1:0, not funny 0:1, One-off 1:0"
  expect listed(list, ["Never ending"], ["One off"]) == "never ending 1:0"
}

test "no wording begins at the top of a scale, though one may have it inside" {
  list = "Five stars\nran out\nTwo out of five stars"
  expect listed(list, ["I ran out of five stars"], ["Two out of five stars"])
    == "ran out 1:0, stars 1:0, Two out of five stars 0:1"
}

test "a wording crosses its own punctuation, which a review may leave out" {
  review = each("Mrs. Okafor", "mrs okafor", "Mrs.Okafor's", "Mrs . Okafor", "Mrs-Okafor")
  expect listed("Mrs. Okafor", [review], ["."]) == "Mrs. Okafor 1:0"
}

test "it crosses no other punctuation, and no line break" {
  between = each(", ", "... ", ".) ", "\n", ".\n", ".\r", ". \u{2028}")
  expect listed("Mrs. Okafor", ["Mrs{between}Okafor"], ["."]) == "mrs 1:0, okafor 1:0"
  expect listed("Mrs Okafor", ["Mrs. Okafor"], ["."]) == "mrs 1:0, okafor 1:0"
}

test "each mark has its own place in a wording" {
  list = "Well-read, kind & wise!"
  expect listed(list, ["Well read, kind wise", "Well read kind & wise"], ["Well read & kind, wise"])
    == "{list} 2:0, kind 0:1, well read 0:1, wise 0:1"
}

test "a line may have a wording with each of its punctuations" {
  expect listed("Dr. Lee | Dr, Lee", ["Dr. Lee", "Dr, Lee"], ["Dr; Lee"])
    == "Dr. Lee 2:0, dr 0:1, lee 0:1"
}

test "a negation reaches a wording with punctuation, but crosses none on the way" {
  expect listed("Mrs. Okafor", ["Not Mrs. Okafor", "Not mrs okafor"], ["No, Mrs. Okafor"])
    == "not mrs okafor 2:0, Mrs. Okafor 0:1"
  expect listed("Dull | not funny", ["Not, funny"], ["Not very. Funny"]) == "funny 1:1"
}

test "a negated wording crosses its own punctuation" {
  expect listed("Not Mrs. Okafor", ["Hardly a Mrs. Okafor"], ["Not Mrs, Okafor"])
    == "not mrs 0:1, Not Mrs. Okafor 1:0, okafor 0:1"
  wording = each("No, thanks", "No. 1 Detective Agency", "Not very, very good")
  expect listed(wording, [wording], [wording.replace(",", "").replace(".", "")]) == "{wording} 1:1"
}

fn unused(list: Str, review: Text) -> List<Text> {
  parsed = list_of(list)
  unused_wordings(count([review], ["."], parsed), parsed)
}

test "a wording is used if it's counted, plain or negated, in any variant" {
  expect unused("warm | Warmed | kind\nslow burn\nnot dull", "Warms. Not a slow-burn. Never dull")
    == ["kind"]
}

test "a wording isn't used where its words count for something else" {
  expect unused("slow", "Slow-burn. Slow burn") == ["slow"]
  expect unused("plot twist\ndark plot", "Dark plot twist") == ["plot twist"]
  expect unused("funny\nnot funny", "Not funny") == ["funny"]
  expect unused("five stars", "One out of five stars") == ["five stars"]
  expect unused("Dr Lee | Dr. Lee | Dr, Lee", "Dr. Lee") == ["Dr Lee", "Dr, Lee"]
}

test "unused wordings are in the list's order, without exact repeats" {
  expect unused("Zest | apt | Zest | zests\nbold", ".") == ["Zest", "apt", "zests", "bold"]
}
