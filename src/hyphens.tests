// What a hyphen in one review does to the same words in the others.
import server/scenarios { CommandResult, run_command }
import ./command { with_tool }
import ./counting { counted }
import ./denials { Denial, Subject }
import ./terms { count }

// Spaced words count as their hyphenated word.

test "a hyphen doesn't put the same words on opposite sides" with scenarios {
  input = """
    group,review
    admirers,A feel-good story.
    admirers,A feel-good story.
    admirers,A feel-good story.
    admirers,Laugh-out-loud funny.
    admirers,Blink-and-you-miss-it.
    admirers,Blink-and-you-miss-it.
    doubters,A feel good story.
    doubters,A feel good story.
    doubters,Laugh out loud funny.
    doubters,Laugh out loud funny.
    doubters,Laugh out loud funny.
    doubters,Blink and you miss it.
    """

  stdout = """
    term                   reviews  admirers  doubters    lean
    feel-good story              5         3         2  -0.112
    laugh out loud funny         4         1         3   0.250
    blink-and-you-miss-it        3         2         1  -0.143

    """

  with_tool(() => {
    expect run_command("--table", input: input) == CommandResult { stdout }
  })
}

test "spaced words help to make a phrase just as the hyphenated word does" with scenarios {
  input = [
    "group,review\nadmirers,A slow-burn romance.\n",
    "admirers,A slow burn romance.\n".repeat(2),
    "doubters,Slow.\n".repeat(20),
    "doubters,Not a slow burn.\n".repeat(2),
  ].join("")

  stdout = """
    term               reviews  admirers  doubters    lean
    slow                    20         0        20   0.546
    slow burn romance        3         3         0  -0.569
    not a slow burn          2         0         2   0.108

    """

  with_tool(() => {
    expect run_command("--table", input: input) == CommandResult { stdout }
  })
}

test "spaced words are in a longer phrase just as the hyphenated word is" {
  expect counted(List.filled(4, "A feel-good story."), List.filled(4, "A feel good story."))
    == "feel good story 4:4"
}

test "a set of spaced words is used by the reviews that hyphenate it and those that don't" {
  admirers: List<Text> = ["Feel-good", "Feel good", "Feel good", "Feel good story"]
  expect counted(admirers, ["Good-story", "Good-story"])
    == "feel good 4:0, good-story 0:2, story 1:0"
}

test "a compound may have any length, and be partly hyphenated or in another variant" {
  typed = each("Blinks and you missed it", "Blink-and you miss-it")
  terms = count(["Blink-and-you-miss-it cameo"], ["{typed} cameos"])
  expect terms.map(term => (term.left, term.right)) == [(1, 1)]
}

test "a detected phrase doesn't split a compound, however it's typed" {
  compound = each("slow-burn", "slow burn")
  expect counted(["Slow-burn", "Burn love story", "Burn love story"], ["{compound} love story"])
    == "burn love story 2:0, {compound} 1:1, love story 0:1"
}

test "small words alone aren't a compound, even in a longer phrase" {
  expect counted(["One-off story", "One-off story"], ["One off story"])
    == "one-off story 2:0, story 0:1"
}

// Compounds that overlap.

test "of two compounds that overlap, the longer wins, and then the earlier of two equals" {
  expect counted(["Dark-plot", "Dark-plot", "Plot-of-joy"], ["Dark plot of joy"])
    == "dark-plot 2:0, plot of joy 1:1, dark 0:1"
  expect counted(["Dark-plot", "Plot-twist"], ["Dark plot twist"])
    == "dark plot 1:1, plot-twist 1:0, twist 0:1"
}

test "of two compounds that overlap, the longer wins, and then the more used" with scenarios {
  input = """
    group,review
    admirers,Feel-good.
    admirers,Feel good.
    admirers,Feel good.
    admirers,Dark-plot.
    doubters,Good-story.
    doubters,A feel good story.
    doubters,Plot-of-joy.
    doubters,Dark plot of joy.
    """

  stdout = """
    term         reviews  admirers  doubters    lean
    feel good          4         3         1  -0.250
    plot of joy        2         0         2   0.334
    dark               1         0         1   0.200
    dark-plot          1         1         0  -0.200
    good-story         1         0         1   0.200
    story              1         0         1   0.200

    """

  with_tool(() => {
    expect run_command("--table --min-reviews 1", input: input) == CommandResult { stdout }
  })
}

// Compounds and negations.

test "a compound whose first word a negation passes stays whole, even in a longer phrase" {
  expect counted(["My-cup-of-green-tea"], ["Not my cup of green tea"])
    == "my-cup-of-green-tea 1:0, not my cup of green tea 0:1"
  expect counted(["Feel-good story", "Feel-good story"], ["Not a feel good story"])
    == "feel-good story 2:0, not a feel good story 0:1"
}

test "a compound whose first word a negation passes still wins an overlap" {
  expect counted(["Too-dark-plot", "Plot-twist"], ["Never too dark plot twist"])
    == "never too dark plot 0:1, plot-twist 1:0, too-dark-plot 1:0, twist 0:1"
}

test "a compound may have a negation that reaches no term, even in a longer phrase" {
  expect counted(["Blue forget-me-not"], ["Blue forget me not"]) == "blue forget me not 1:1"
}

test "a compound takes no negation from a detected phrase that starts inside it" {
  expect counted(
    ["Slow-but-not-well", "Well written", "Well written"],
    ["Slow but not well written"],
  ) == "well written 2:0, not well written 0:1, slow 0:1, slow-but-not-well 1:0"
}

test "one reviewer's hyphens don't take a negation from another's term" {
  expect counted(["Forget-me-not"], ["Forget me not funny"])
    == "forget 0:1, forget-me-not 1:0, not funny 0:1"
  expect counted(["Not-funny-at-all"], ["Not funny. Not funny at all."])
    == "not funny 0:1, not-funny-at-all 1:0"
}

test "a phrase keeps a negation that reaches no term" {
  expect counted(["Forget-me-not"], ["The forget me not was blue"]) == "forget me not 1:1, blue 0:1"
}

test "a negation keeps its term, whatever is hyphenated around it" (denial: Denial) {
  subject = each(Subject.all)
  negated = "{denial.text()} {subject.text}"
  review = "slow but {negated} at all"

  // The negation is the third word, so every one of these runs has it.
  run = review.words().list()[each(0..=2)..].first_items(each(3, 4))
  terms = count([subject.hyphenated(), run.join("-")], [review])
  expect Set.of(terms.filter(term => term.right > 0).map(term => term.label))
    == Set.of(["slow", negated])
}

test "\"not to be missed\" counts for its hyphenated word, but \"never before seen\" doesn't"
    with scenarios {
  input = """
    group,review
    admirers,Never-before-seen.
    admirers,Not-to-be-missed.
    admirers,Forget-me-not.
    doubters,Never before seen.
    doubters,Not to be missed.
    doubters,Forget me not funny.
    """

  stdout = """
    term               reviews  admirers  doubters    lean
    not to be missed         2         1         1   0.000
    forget                   1         0         1   0.200
    forget-me-not            1         1         0  -0.200
    never before seen        1         0         1   0.200
    never-before-seen        1         1         0  -0.200
    not funny                1         0         1   0.200

    """

  with_tool(() => {
    expect run_command("--table --min-reviews 1", input: input) == CommandResult { stdout }
  })
}
