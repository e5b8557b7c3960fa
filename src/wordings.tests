// What the wordings of a list count for. term_list.tests has how a list is read.
import server/scenarios { CommandResult, run_command }
import ./command { run_with_list, unused_warning, with_tool }
import ./counting { list_of, listed }
import ./denials { Denial }
import ./terms { count, unused_wordings }

// A line is one term.

test "an empty list changes nothing" with scenarios {
  options = each("", "--table", "--ignore plot --ignore sea", "--min-reviews 9")
  with_tool(() => {
    expect run_with_list(options, each("", "# None yet\n\n")) == run_command("in.csv {options}")
  })
}

test "a listed term is drawn as it's typed, and needs only the joined count" with scenarios {
  input = "group,review\nadmirers,Witty.\ndoubters,Droll.\n"
  with_tool(() => {
    result = run_with_list("", "Wit & <Humour> | witty | droll", input)
    expect result.stdout.contains(">Wit &amp; &lt;Humour&gt;</text>")
    expect result.stderr.ends_with("Drew 1 of 1 term.\n")
  })
}

test "a line's wordings are one term, shown as the first is typed" {
  expect listed("So LOVELY! | beautiful | gorgeous", ["Beautiful. Gorgeous."], ["Gorgeous"])
    == "So LOVELY! 1:1"
}

test "a listed term is sorted as if in lower case" {
  expect listed("Zany\nÉlan\nApt", ["Zany, élan, warm, apt"], ["Ébloui"])
    == "Apt 1:0, warm 1:0, Zany 1:0, ébloui 0:1, Élan 1:0"
}

test "a wording of one word takes nothing out of a phrase or a hyphenated word" {
  expect listed("slow | sluggish", ["Slow burn", "Slow-burning"], ["Sluggish", "Slowed"])
    == "slow 0:2, slow burn 2:0"
}

test "a small word doesn't count for a wording that it only stems like" {
  expect listed("willing | keen", ["I will"], ["Keen"]) == "willing 0:1"
}

test "a line's wordings are joined, and one that's never counted is reported" with scenarios {
  list = "# For the window\n\n  Gorgeous | beautiful |beautifully \nWitty | funny\n"
  input = """
    group,review
    admirers,Beautiful. Gorgeous!
    admirers,Beautifully plotted.
    admirers,Warm.
    admirers,"Warm, witty."
    doubters,Not beautiful.
    doubters,Hardly gorgeous. Not beautiful.
    doubters,"Gorgeous, but flat."
    """

  stdout = """
    term           reviews  admirers  doubters    lean
    Gorgeous             3         2         1  -0.084
    not beautiful        2         0         2   0.364
    warm                 2         2         0  -0.300

    """

  with_tool(() => {
    expect run_with_list("--table", list, input)
      == CommandResult { stdout, stderr: unused_warning("funny") }
  })
}

// A wording of several words is kept whole.

test "a wording of several words is kept whole, at any length, even in one review" {
  wording = each("slow burn", "in love", "love it", "the best book that I have read all year")
  expect listed(wording, ["Wow {wording} again"], ["."]) == "{wording} 1:0, wow 1:0"
}

test "a wording matches whole words and their variants, hyphenated or not" {
  wording = each("slow burn", "slow-burn")
  expect listed(wording, ["Slow-burning", "SLOW burns"], ["Slow burner", "Slow-burn-out"])
    == "{wording} 2:0, burner 0:1, slow 0:1, slow-burn-out 0:1"
}

test "a wording beats a detected phrase, and the words left over count as usual" {
  review = each("Slow burn love story", "Slow-burn love story")
  expect listed("slow burn", [review, review], [review]) == "love story 2:1, slow burn 2:1"
  expect listed("burn love", ["Slow burn love story"], ["Slow burn love story"])
    == "burn love 1:1, slow 1:1, story 1:1"
}

test "a wording beats a spaced compound, and another compound may have the words left over" {
  expect listed("so dark", ["Dark-plot", "Dark-plot", "Plot-twist"], ["So dark plot twist"])
    == "dark-plot 2:0, plot twist 1:1, so dark 0:1"
}

test "a wording's words still help to make a detected phrase elsewhere" {
  expect listed("dark love", ["Dark love story"], ["Love story"])
    == "dark love 1:0, love story 0:1, story 1:0"
}

test "of two wordings that overlap, the one with more words wins, and then the earlier" {
  expect listed("extraordinary plot\nplot of joy", ["Extraordinary plot of joy"], ["."])
    == "extraordinary 1:0, plot of joy 1:0"
  expect listed("dark red plot\nplot of joy", ["Dark red plot of-joy"], ["."])
    == "dark red plot 1:0, of-joy 1:0"
  expect listed("dark plot\nplot of joy", ["Dark plot of-joy"], ["."])
    == "dark 1:0, plot of joy 1:0"
}

test "a listed phrase is taken out of a longer one, but a listed word isn't" with scenarios {
  list = "slow burn\nslow | sluggish\n"
  input = """
    group,review
    admirers,A slow burn.
    admirers,Slow-burning love story.
    admirers,Love story.
    admirers,A love story.
    doubters,Slow burn romance.
    doubters,Slow burn romance.
    doubters,Sluggish.
    doubters,Slow.
    """

  stdout = """
    term        reviews  admirers  doubters    lean
    slow burn         4         2         2   0.000
    love story        3         3         0  -0.429
    romance           2         0         2   0.334
    slow              2         0         2   0.334

    """

  with_tool(() => {
    expect run_with_list("--table --min-reviews 1", list, input) == CommandResult { stdout }
  })
}

test "the longer of two wordings wins, and other phrases are still detected" with scenarios {
  list = "a waste of my time | dreadful\ntime and money\nslow | sluggish\n"
  input = """
    group,review
    admirers,A sense of place.
    admirers,Sense of place.
    admirers,Slow burn.
    admirers,Slow burn.
    doubters,It was a waste of my time.
    doubters,A waste of my time and money.
    doubters,Time and money.
    doubters,Slow. Sluggish.
    """

  stdout = """
    term                reviews  admirers  doubters    lean
    a waste of my time        2         0         2   0.334
    sense of place            2         2         0  -0.334
    slow burn                 2         2         0  -0.334
    money                     1         0         1   0.200
    slow                      1         0         1   0.200
    time and money            1         0         1   0.200

    """

  with_tool(() => {
    expect run_with_list("--table --min-reviews 1", list, input)
      == CommandResult { stdout, stderr: unused_warning("dreadful") }
  })
}

// Negations.

test "the negations of a line's wordings are one term, apart from the plain one" (denial: Denial) {
  doubts = ["{denial.text()} gorgeous. Not-beautiful.", "Not beautiful", "Not beautiful"]
  expect listed("Gorgeous | beautiful", ["Beautiful"], doubts) == "not beautiful 0:3, Gorgeous 1:0"
}

test "a negated wording counts for its own line, however it's negated" (a: Denial, b: Denial) {
  list = "funny | witty\nDull | {a.text()} funny"
  expect listed(list, ["Funny", "Not dull"], ["{b.text()} funny", "Not-funny", "Not witty"])
    == "Dull 0:2, funny 1:0, not dull 1:0, not witty 0:1"
}

test "a line that begins with a negated wording is apart from another's negated term" {
  expect listed("funny | witty\nNot funny", ["Not witty"], ["Hardly funny"])
    == "Not funny 0:1, not witty 1:0"
}

test "a negated wording counts for its own line" with scenarios {
  list = """
    Unputdownable | couldn't put it down | didn't want it to end
    funny | witty
    dull | not funny
    """

  input = """
    group,review
    admirers,I didn't want it to end.
    admirers,Never wanted it to end. Unputdownable.
    admirers,Couldnt put it down.
    admirers,Witty.
    doubters,I put it down.
    doubters,I didn't find it funny.
    doubters,Dull. Not funny.
    doubters,Not witty.
    """

  stdout = """
    term           reviews  admirers  doubters    lean
    Unputdownable        3         3         0  -0.429
    dull                 2         0         2   0.334
    funny                1         1         0  -0.200
    not witty            1         0         1   0.200
    put it down          1         0         1   0.200

    """

  // Wherever "funny" is used, it counts for "not funny".
  stderr = unused_warning("funny")
  with_tool(() => {
    expect run_with_list("--table --min-reviews 1", list, input) == CommandResult { stdout, stderr }
  })
}

test "a negated term is apart from a listed one, and from words that only begin like \"not\""
    with scenarios {
  input = """
    group,review
    admirers,Notting Hill.
    admirers,Notting Hill. Not too long.
    admirers,Witty. Not long.
    doubters,Not a hill.
    doubters,Not-funny. Too long.
    doubters,Hardly witty. Not funny.
    """

  stdout = """
    term          reviews  admirers  doubters    lean
    not funny           2         0         2   0.334
    notting hill        2         2         0  -0.334
    Funny               1         1         0  -0.200
    not a hill          1         0         1   0.200
    not long            1         1         0  -0.200
    not too long        1         1         0  -0.200
    too long            1         0         1   0.200

    """

  with_tool(() => {
    expect run_with_list("--table --min-reviews 1", "Funny | witty\ntoo long\n", input)
      == CommandResult { stdout }
  })
}

test "a negation reaches a wording, even one that begins with a small word" (denial: Denial) {
  wording = each("slow burn", "a waste of time", "in love", "too long", "it girl", "feel good")
  negated = "{denial.text()} {wording}"
  expect listed("Zest | {wording}", ["Zest"], [negated, negated, "Not zest"])
    == "{negated} 0:3, Zest 1:0"
}

test "the words of a negated wording are kept whole only where they're negated" (denial: Denial) {
  doubt = "{denial.text()} get into the story"
  expect listed("Dull | couldn't get into the story", ["I did get into the story"], [doubt])
    == "Dull 0:1, story 1:0"
}

test "a negated wording of one word takes nothing out of a phrase" {
  expect listed("Dull | not funny", ["Funny-story"], ["Not a funny story", "Not funny"])
    == "Dull 0:1, funny-story 1:0, not a funny story 0:1"
}

test "a negated wording is as long as the words that it reaches" {
  list = "didn't really love it\nit all ends"
  expect listed(list, ["I didn't really love it all ends"], ["."])
    == "didn't really love 1:0, it all ends 1:0"
}

test "a negated wording beats the negation of a longer one that begins with small words" {
  expect listed("a waste of time\nWorthy | no waste of time", ["Not a waste of time"], ["."])
    == "Worthy 1:0"
}

test "a hyphenated wording takes no negation from its term, and no run of small words" {
  list = "Forget-me-not\nNever-ending\nOne-off"
  expect listed(list, ["A forget me not. Never-ending. One-off"], ["Forget me not funny"])
    == "forget 0:1, Forget-me-not 1:0, Never-ending 1:0, not funny 0:1, One-off 1:0"
  expect listed(list, ["Never ending"], ["One off"]) == "never ending 1:0"
}

// Ratings.

test "no wording begins at the top of a scale, though one may have it inside" {
  list = "Five stars\nran out\nTwo out of five stars"
  expect listed(list, ["I ran out of five stars"], ["Two out of five stars"])
    == "ran out 1:0, stars 1:0, Two out of five stars 0:1"
}

test "a list leaves the top of a scale alone, and is ignored by any wording" with scenarios {
  list = "Five Stars | 5 stars\nbeautiful | gorgeous\n"
  input = """
    group,review
    admirers,Five stars.
    admirers,5 stars. Gorgeous.
    admirers,Five-star prose.
    doubters,Two out of five stars.
    doubters,"Beautiful, but 2 out of 5 stars."
    doubters,Not gorgeous.
    """

  stdout = """
    term          reviews  admirers  doubters    lean
    Five Stars          3         3         0  -0.429
    stars               2         0         2   0.334
    not gorgeous        1         0         1   0.200
    prose               1         1         0  -0.200

    """

  with_tool(() => {
    expect run_with_list("--table --min-reviews 1 --ignore gorgeous", list, input)
      == CommandResult { stdout }
  })
}

// Punctuation.

test "a wording crosses only its own punctuation" with scenarios {
  list = "Mrs. Okafor\n"
  input = """
    group,review
    admirers,Mrs. Okafor!
    admirers,I loved mrs okafor.
    admirers,Okafor's story.
    admirers,Cried. Cried.
    doubters,"Mrs, Okafor."
    doubters,"Mrs.
    Okafor was flat."
    """

  stdout = """
    term         reviews  admirers  doubters    lean
    okafor             3         1         2   0.273
    mrs                2         0         2   0.400
    Mrs. Okafor        2         2         0  -0.250
    cried              1         1         0  -0.143
    flat               1         0         1   0.250
    loved              1         1         0  -0.143
    story              1         1         0  -0.143

    """

  with_tool(() => {
    expect run_with_list("--table --min-reviews 1", list, input) == CommandResult { stdout }
  })
}

test "a wording crosses its own punctuation, which a review may leave out" {
  review = each("Mrs. Okafor", "mrs okafor", "Mrs.Okafor's", "Mrs . Okafor", "Mrs-Okafor")
  expect listed("Mrs. Okafor", [review], ["."]) == "Mrs. Okafor 1:0"
}

test "a wording crosses no line break, and no punctuation that it lacks" {
  between = each(", ", "... ", ".) ", "\n", ".\n", ".\r", ". \u{2028}")
  expect listed("Mrs. Okafor", ["Mrs{between}Okafor"], ["."]) == "mrs 1:0, okafor 1:0"
  expect listed("Mrs Okafor", ["Mrs. Okafor"], ["."]) == "mrs 1:0, okafor 1:0"
}

test "each mark has its own place in a wording" {
  list = "Well-read, kind & wise!"
  expect listed(list, ["Well read, kind wise", "Well read kind & wise"], ["Well read & kind, wise"])
    == "{list} 2:0, kind 0:1, well read 0:1, wise 0:1"
}

test "a line may have a wording with each of its punctuations" {
  expect listed("Dr. Lee | Dr, Lee", ["Dr. Lee", "Dr, Lee"], ["Dr; Lee"])
    == "Dr. Lee 2:0, dr 0:1, lee 0:1"
}

test "a negation reaches a wording with punctuation, but crosses none on the way" {
  expect listed("Mrs. Okafor", ["Not Mrs. Okafor", "Not mrs okafor"], ["No, Mrs. Okafor"])
    == "not mrs okafor 2:0, Mrs. Okafor 0:1"
  expect listed("Dull | not funny", ["Not, funny"], ["Not very. Funny"]) == "funny 1:1"
}

test "a negated wording crosses its own punctuation" {
  expect listed("Not Mrs. Okafor", ["Hardly a Mrs. Okafor"], ["Not Mrs, Okafor"])
    == "not mrs 0:1, Not Mrs. Okafor 1:0, okafor 0:1"
  wording = each("No, thanks", "No. 1 Detective Agency", "Not very, very good")
  expect listed(wording, [wording], [wording.replace(",", "").replace(".", "")]) == "{wording} 1:1"
}

// Wordings that are never counted.

fn unused(list: Str, review: Text) -> List<Text> {
  parsed = list_of(list)
  unused_wordings(count([review], ["."], parsed), parsed)
}

test "a wording is used if it's counted, plain or negated, in any variant" {
  expect unused("warm | Warmed | kind\nslow burn\nnot dull", "Warms. Not a slow-burn. Never dull")
    == ["kind"]
}

test "a wording isn't used where its words count for something else" {
  expect unused("slow", "Slow-burn. Slow burn") == ["slow"]
  expect unused("plot twist\ndark plot", "Dark plot twist") == ["plot twist"]
  expect unused("funny\nnot funny", "Not funny") == ["funny"]
  expect unused("five stars", "One out of five stars") == ["five stars"]
  expect unused("Dr Lee | Dr. Lee | Dr, Lee", "Dr. Lee") == ["Dr Lee", "Dr, Lee"]
}

test "unused wordings are in the list's order, without exact repeats" {
  expect unused("Zest | apt | Zest | zests\nbold", ".") == ["Zest", "apt", "zests", "bold"]
}

test "unused wordings change nothing else, and ignored or rare ones aren't unused" with scenarios {
  options = "{each("", "--table")} --min-reviews {each(3, 4)} --ignore plot --ignore sea"
  with_tool(() => {
    quiet = run_with_list(options, "Funny\nplot")
    expect not quiet.stderr.contains("wording")
    expect run_with_list(options, "Zest\nFunny | a gem\nplot") == CommandResult {
      ..quiet,
      stderr: unused_warning("Zest") + unused_warning("a gem") + quiet.stderr,
    }
  })
}
