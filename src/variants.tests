// The words on a line are variants of each other, and of no word on another line.
const families = """
  character characters character's
  story stories
  movie movies
  box boxes
  class classes
  hero heroes
  heroine heroines
  heroin
  focus focuses focused
  bias biased
  bore bores bored boring
  drag drags dragged dragging
  hope hopes hoped hoping
  hop hopped hopping
  care cared caring
  car cars
  cry cries cried crying
  die dies died dying
  enjoy enjoys enjoyed enjoying
  agree agreed agreeing
  need needs needed
  exceed exceeds exceeded exceeding
  awe awed
  eye eyes eyed eyeing eying
  dye dyes dyed dyeing
  go going
  add added adding
  use uses used using
  travel travelled traveled
  thrill thrills thrilling
  end ends ended ending endings
  write writes writing
  cliché cliche clichés clichéd
  page-turner page-turners
  writer's-block writers-block
  child children children's
  plan planned
  plane planes
  new
  news
  final
  finale finales
  even
  evening evenings
  hard
  hardly
  love loved loving
  lovely
  wing wings winged winging
  sing singing
  sin sins
  мой
  мои
  """

test "two words share a key only if they're variants" {
  var line_of_key = Map<Text, Text>()
  for line in families.lines() {
    keys = Set.of(line.words().map(word => key(word))).keys()
    expect (line, keys.size) == (line, 1)
    expect line_of_key.put(keys[0], line) == none
  }
}

// Each line is a way that a regular verb ends, with its -s, -ed and -ing forms.
const conjugations = """
  ead eads eaded eading
  eed eeds eeded eeding
  end ends ended ending
  ash ashes ashed ashing
  iss isses issed issing
  ix ixes ixed ixing
  ill ills illed illing
  inge inges inged inging
  ag ags agged agging
  ay ays ayed aying
  ow ows owed owing
  ate ates ated ating
  ease eases eased easing
  ance ances anced ancing
  awe awes awed awing
  axe axes axed axing
  ue ues ued uing
  arry arries arried arrying
  """

test "all the forms of a regular verb share a key, however it starts" {
  forms = each(conjugations.lines())
  start = each("c", "pr", "exc", "outst")
  expect Set.of(forms.words().map(form => key("{start}{form}"))).size == 1
}

test "all the forms of a regular verb of three letters share a key" {
  verb = "{each("a", "o", "e")}{each("c", "g", "w", "x", "y")}"
  expect Set.of(["e", "es", "ed", "ing"].map(ending => key("{verb}{ending}"))).size == 1
}

test "a word folds the same by itself as on either side of a hyphen" {
  for word in families.words() { expect key("{word}-{word}") == "{key(word)} {key(word)}" }
}

test "a word that's mostly endings keeps a key" {
  start = each("", "a", "b", "y", "ab", "ba", "é")
  ending = each("s", "e", "y", "ed", "eed", "ing", "ies", "ied", "ying", "ll", "ings")
  expect not key("{start}{ending}").is_empty()
}

test "any text has a key" (word: Text) { _ = key(word) }
