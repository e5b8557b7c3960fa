import ./reviews { Group }

const groups = Groups {
  left: Group { name: "fans", reviews: [] },
  right: Group { name: "critics", reviews: [] },
  skipped: 0,
}

type Length = Int where 1 <= it <= 500

test "a row has its whole term, and not much more, however long the others are" (sizes: [Length]) {
  labels = sizes.map(size => "a".repeat(size))
  terms = labels.map(label => Term { key: label, label, left: 1, right: 2, lean: 125 })
  rows = term_table(groups, terms).lines()
  expect rows.size == 1 + labels.size
  for at, label in labels {
    expect rows[at + 1].words().list() == [label[..], "3", "1", "2", "0.125"]
    expect rows[at + 1].size <= label.size + 100
  }
}

test "wide letters line up, and a group's name can't add a row" {
  named = Groups { ..groups, left: Group { name: "a\nb", reviews: [] } }
  expect term_table(named, [Term { key: "本", label: "本", left: 1, right: 2, lean: 125 }]) == """
    term  reviews  a\u{fffd}b  critics   lean
    本          3    1        2  0.125

    """
}
