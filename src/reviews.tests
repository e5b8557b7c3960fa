const two_groups = "group,review\nfans,Lovely\ncritics,Dull\nfans,Warm\n"
const three_groups = "group,review\nfans,Lovely\ncritics,Dull\nunsure,Hmm\n,Who knows\n"

test "the groups take their sides in alphabetical order" {
  expect parse(two_groups, Selection {}) == Groups {
    left: Group { name: "critics", reviews: ["Dull"] },
    right: Group { name: "fans", reviews: ["Lovely", "Warm"] },
    skipped: 0,
  }
}

test "naming the group for one side settles the other side" {
  selection = each(Selection { left: "FANS" }, Selection { right: "critics" })
  groups = parse(two_groups, selection)
  expect (groups.left.name, groups.right.name) == ("fans", "critics")
}

test "naming both groups skips the rows of any other" {
  groups = parse(three_groups, Selection { left: "fans", right: "unsure" })
  expect (groups.left.reviews, groups.right.reviews, groups.skipped) == (["Lovely"], ["Hmm"], 2)
}

test "a spreadsheet's file is read, whatever its case, spaces and separator" {
  text = "\u{feff}Who; Group ;Review\r\nAnn;Fans;\"Warm;\nwise\"\r\nBo; fans ;Fun\r\nCy;No;Dull\r\n"
  expect parse(text, Selection {}).left == Group { name: "Fans", reviews: ["Warm;\nwise", "Fun"] }
}

test "a blank review doesn't add to its group's size" {
  groups = parse("{two_groups}critics, \n,\n", Selection {})
  expect (groups.left.reviews.size, groups.skipped) == (1, 2)
}

test "input that doesn't give two groups is refused" {
  expect parse("a,review\n", Selection {}) fails Problem.no_column("group")
  expect parse("group,review\n", Selection {}) fails Problem.not_two_groups([])
  expect parse("group,review\na,Fun\n", Selection {}) fails Problem.not_two_groups(["a"])
  expect parse("{two_groups}b,Fun\n", Selection { left: "b" }) fails Problem.not_two_groups([
    "b", "critics", "fans",
  ])
  expect parse(three_groups, Selection {}) fails Problem.no_group_on_line(5)
  expect parse(two_groups, Selection { left: "foes" }) fails Problem.no_reviews_in("foes")
  expect parse(two_groups, Selection { left: "fans", right: "Fans" }) fails Problem.same_group
}

table Separator | text: Str {
  comma         | ","
  semicolon     | ";"
  tab           | "\t"
  bar           | "|"
}

// A review's lines all have the same separator in them, as lines of prose have commas.
data Prose { separator: Separator, lines: Lines, has_quotes: Bool }
type Lines = Int where 1 <= it <= 12

fn Prose.text(self) -> Text {
  line = "Warm{@separator.text} {if @has_quotes { `"funny"` } else { "funny" }}"
  List.filled(@lines, line).join("\n")
}

fn row(cells: [Text], separator: Separator) -> Text {
  written = cells.map(cell => {
    needs_quotes = [separator.text, "\n", "\""].any(special => cell.contains(special))
    if needs_quotes { "\"{cell.replace("\"", "\"\"")}\"" } else { cell }
  })

  "{written.join(separator.text)}\n"
}

test "a file reads back as it was written, whatever its reviews hold" (reviews: [Prose]) {
  (separator, in_all) = (each(Separator.all), each(Separator.all))
  said = ["Dull{in_all.text} slow"]
    + reviews.map(prose => Prose { ..prose, separator: in_all }.text())
    + reviews.map(prose => prose.text())
  other_column: List<Text> = each([], ["name{in_all.text} town"])
  var text = row(["Who", "Text"] + other_column, separator)
  for review in said { text.add(row(["fans", review] + other_column, separator)) }
  text.add(row(["critics", "Flat"] + other_column, separator))

  expect parse(text, Selection { group_column: "who", review_column: "text" }) == Groups {
    left: Group { name: "critics", reviews: ["Flat"] },
    right: Group { name: "fans", reviews: said },
    skipped: 0,
  }
}

test "a first row that settles the separator is found past a byte order mark and blank lines" {
  text =
    "\u{feff}\n\"group\";\"review\"\nfans;Warm, wise\ncritics;\"Slow, long\nFlat, too\nNo, no\""
  expect parse(text, Selection {}).right == Group { name: "fans", reviews: ["Warm, wise"] }
}

test "the separator is guessed from the rows if none gives both columns, or several do" {
  expect parse("group;text\nfans;Warm\n", Selection {}) fails Problem.no_column("review")
  text = "group;review;,group,review\nfans;Warm;\ncritics;Dull;\n"
  expect parse(text, Selection {}).right == Group { name: "fans", reviews: ["Warm"] }
}
