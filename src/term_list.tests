// Returns why the list is refused, or "" if it isn't.
fn refusal(text: Str) -> Text {
  _ = parse(text) catch problem { return problem.message() }
  ""
}

test "a list's blank lines, comments and spaces are skipped" {
  expect parse(each("", "\u{feff}", " \t\n\u{a0}\n", "\u{feff}# not | | it\n  # nor this"))
    == TermList()
  expect parse("\u{a0} Warm\t|  kind \r\n") == parse("Warm|kind")
}

test "a refused list's line number counts every line, however it ends" {
  end = each("\n", "\r\n", "\r", "\u{2028}")
  expect refusal(["warm", "", "# Slow ones", " ", "dull |", "|"].join(end))
    == "line 5: a wording is empty"
}

test "a wording can't be empty" {
  expect refusal(each("|", "| warm", "warm | ", "warm || kind")) == "line 1: a wording is empty"
}

test "a wording needs a word that could be a term" {
  wording = each("?", "the", "x", "5", "five", "one off", "not", "not for me", "it's")
  expect refusal("warm | {wording}")
    == "line 1: \"{wording}\" has no word that could be a term by itself"
}

test "a negation can only be at a wording's start" {
  wording = each("forget me not", "I didnt care", "neither warm nor kind", "not not warm")
  expect refusal(wording) == "line 1: \"{wording}\" has a negation that isn't at its start"
  expect refusal("forget-me-not\n\"Not a hill\"\nCant sleep\nnever-ending\none-off") == ""
}

test "two lines can't have variants of one wording" {
  (first, second) = each(
    ("warm", "warm"),
    ("boring", "Bored"),
    ("cliché", "cliches"),
    ("page turner", "Page-turners"),
    ("Mrs. Okafor", "Mrs, Okafor's"),
    ("not funny", "didnt find it very funny"),
    ("not funny", "not-funny"),
  )
  expect refusal("kind | {first}\n\nslow | {second}\n|")
    == "line 3: \"{second}\" or a variant of it is on an earlier line"
  expect refusal("{first} | {second} | {first}") == ""
}

test "a line can't have a wording and its negation" {
  (plain, negated) = each(
    ("witty", "hardly witty"),
    ("bored", "wasnt at all boring"),
    ("funny", "not-funny"),
    ("too long", "not too long"),
    ("very funny", "not funny"),
    ("a waste of time", "not a waste of time"),
    ("feel-good", "didn't feel good"),
    ("feel good", "not feel-good"),
    ("a feel-good book", "not a feel-good book"),
    ("in love", "not in love"),
  )
  expect refusal(each("{plain} | kind | {negated}", "{negated} | {plain}"))
    == "line 1: \"{negated}\" is a negation of \"{plain}\""
  expect refusal("{plain}\n{negated}") == ""
}

test "a list's line may have a negation of words that aren't on it" {
  expect refusal("dull | not funny\nslow burn | not slow\nin love | not love") == ""
}

test "any text is a list, or is refused at one of its lines" (text: Text) {
  _ = parse(text) catch problem {
    expect 1 <= problem.line_number <= text.size
    return
  }
}
