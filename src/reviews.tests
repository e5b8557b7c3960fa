const two_groups = "group,review\nfans,Lovely\ncritics,Dull\nfans,Warm\n"
const three_groups = "group,review\nfans,Lovely\ncritics,Dull\nunsure,Hmm\n,Who knows\n"

test "the groups take their sides in alphabetical order" {
  expect parse(two_groups, Selection {}) == Groups {
    left: Group { name: "critics", reviews: ["Dull"] },
    right: Group { name: "fans", reviews: ["Lovely", "Warm"] },
    skipped: 0,
  }
}

test "naming one side settles the other" {
  selection = each(Selection { left: "FANS" }, Selection { right: "critics" })
  groups = parse(two_groups, selection)
  expect (groups.left.name, groups.right.name) == ("fans", "critics")
}

test "naming both sides skips the other rows" {
  groups = parse(three_groups, Selection { left: "fans", right: "unsure" })
  expect (groups.left.reviews, groups.right.reviews, groups.skipped) == (["Lovely"], ["Hmm"], 2)
}

test "a spreadsheet's file is read, whatever its case, spaces and separator" {
  text = "\u{feff}Who; Group ;Review\r\nAnn;Fans;\"Warm;\nwise\"\r\nBo; fans ;Fun\r\nCy;No;Dull\r\n"
  expect parse(text, Selection {}).left == Group { name: "Fans", reviews: ["Warm;\nwise", "Fun"] }
}

test "a blank review doesn't add to its group's size" {
  groups = parse("{two_groups}critics, \n,\n", Selection {})
  expect (groups.left.reviews.size, groups.skipped) == (1, 2)
}

test "input that doesn't give two groups is refused" {
  expect parse("a,review\n", Selection {}) fails Problem.no_column("group")
  expect parse("group,review\n", Selection {}) fails Problem.not_two_groups([])
  expect parse("group,review\na,Fun\n", Selection {}) fails Problem.not_two_groups(["a"])
  expect parse("{two_groups}b,Fun\n", Selection { left: "b" }) fails Problem.not_two_groups([
    "b", "critics", "fans",
  ])
  expect parse(three_groups, Selection {}) fails Problem.no_group_on_line(5)
  expect parse(two_groups, Selection { left: "foes" }) fails Problem.no_reviews_in("foes")
  expect parse(two_groups, Selection { left: "fans", right: "Fans" }) fails Problem.same_group
}
