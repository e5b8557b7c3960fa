import ./reviews { Group }

const groups = Groups {
  left: Group { name: "fans", reviews: [] },
  right: Group { name: "critics", reviews: [] },
  skipped: 0,
}

type Length = Int where 1 <= it <= 500

test "a row has its whole term, and not much more, however long the others are" (sizes: [Length]) {
  labels = sizes.map(size => "a".repeat(size))
  terms = labels.map(label => Term { key: label, label, left: 1, right: 2, lean: 125 })
  rows = term_table(groups, terms).lines()
  expect rows.size == 1 + labels.size and is_term_table(term_table(groups, terms))
  for at, label in labels {
    expect rows[at + 1].words().list() == [label[..], "3", "1", "2", "0.125"]
    expect rows[at + 1].size <= label.size + 100
  }
}

test "wide letters line up, and a group's name can't add a row" {
  named = Groups { ..groups, left: Group { name: "a\nb", reviews: [] } }
  expect term_table(named, [Term { key: "本", label: "本", left: 1, right: 2, lean: 125 }]) == """
    term  reviews  a\u{fffd}b  critics   lean
    本          3    1        2  0.125

    """
}

test "a cell is quoted only for a comma, a double quote or a line break" {
  for plain in ["a b", " a ", "a;b\tc", "wasn't", "=1+1", "\u{feff}a", `\.`, "本"] {
    expect csv_cell(plain) == plain
  }

  for quoted in ["a,b", "a\nb", "a\rb", "a\r\nb"] { expect csv_cell(quoted) == "\"{quoted}\"" }
  expect csv_cell(`a "b"`) == `"a ""b"""`
}

test "any term and any group's name can be read back from the CSV" (labels: [Text], name: Text) {
  named = Groups { ..groups, left: Group { name, reviews: [] } }
  terms = labels.map(label => Term { key: label, label, left: 1000, right: 2, lean: -125 })
  var rows: List<List<Text>> = [["term", "reviews", name, "critics", "lean"]]
  for label in labels { rows.push([label, "1002", "1000", "2", "-0.125"]) }
  expect csv.rows(term_csv(named, terms), ',') == rows
  expect is_term_csv(term_csv(named, terms))
}
