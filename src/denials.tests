// The ways of negating a term, for tests to draw from.

// The words in these two tables come from the owner's rule, and not from english.stet.
pub table Negation | text: Str {
  plain            | "not"
  no               | "no"
  not_ever         | "never"
  cannot           | "cannot"
  contracted       | "didn't"
  neither          | "neither"
  nor              | "nor"
  hardly           | "hardly"
}

pub table Passed | text: Str {
  a              | "a"
  all            | "all"
  an             | "an"
  any            | "any"
  as_word        | "as"
  at             | "at"
  even           | "even"
  feel           | "feel"
  much           | "much"
  my             | "my"
  particularly   | "particularly"
  quite          | "quite"
  really         | "really"
  seem           | "seem"
  so             | "so"
  that           | "that"
  the            | "the"
  too            | "too"
  very           | "very"
  find_it        | "find it"
  find_this      | "find this"
  find_them      | "find them"
  found_it       | "found it"
  found_this     | "found this"
  found_them     | "found them"
}

pub data Denial { negation: Negation, passed: List<Passed> }

pub fn Denial.text(self) -> Text {
  ([@negation.text] + @passed.map(word => word.text)).join(" ")
}

// Another reviewer writes each of these with hyphens, which makes it a phrase.
pub table Subject | text: Str {
  funny           | "funny"
  page_turner     | "page turner"
  cup_of_tea      | "cup of tea"
  written         | "written"
  well_written    | "well written"
  one_star        | "one star"
  five_stars      | "five stars"
  up_to_date      | "up to date"
  found_family    | "found family"
}

pub fn Subject.hyphenated(self) -> Text { @text.replace(" ", "-") }
