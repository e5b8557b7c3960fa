// Which term a negation joins, and what that counts for.
import server/scenarios { CommandResult, run_command }
import ./command { with_tool }
import ./counting { counted }
import ./denials { Denial, Passed, Subject }
import ./terms { count }

// A negated term is one term, apart from the plain one.

test "a negated term isn't a vote for the term" {
  expect counted(["Funny"], ["Not funny", "It wasn't very funny", "Never funny"])
    == "not funny 0:3, funny 1:0"
  expect counted(["I couldn't put it down", "Can't put it down"], ["I put it down"])
    == "can't put it down 2:0, put it down 0:1"
  expect counted(["Not a page-turner"], ["."]) == "not a page-turner 1:0"
}

test "a review counts once for all its negations of a term" with scenarios {
  input = """
    group,review
    admirers,Funny and moving.
    doubters,Neither funny nor moving.
    doubters,Not funny. I never found them very funny. It didn't seem funny.
    doubters,Hardly.
    """

  stdout = """
    term        reviews  admirers  doubters    lean
    not funny         2         0         2   0.200
    funny             1         1         0  -0.273
    moving            1         1         0  -0.273
    nor moving        1         0         1   0.112

    """

  with_tool(() => {
    expect run_command("--table --min-reviews 1", input: input) == CommandResult { stdout }
  })
}

data Remark { denial: Denial?, subject: Subject, has_hyphens: Bool }

fn Remark.text(self) -> Text {
  subject: Text = if @has_hyphens { @subject.hyphenated() } else { @subject.text }
  if @denial is some(denial) { "{denial.text()} {subject}" } else { subject }
}

test "a review counts once for just what it affirms and what it denies" (remarks: [Remark]) {
  glossary = Subject.all.map(subject => subject.hyphenated()).join(". ")
  found = count([glossary], [remarks.map(remark => remark.text()).join(". ")])
  meanings = remarks.map(remark => (remark.subject, remark.denial is none))
  expect found.sum(term => term.right) == Set.of(meanings).size

  for meaning in meanings {
    wordings = remarks
      .filter(remark => (remark.subject, remark.denial is none) == meaning)
      .map(remark => remark.text())
    (subject, is_affirmed) = meaning
    if is_affirmed {
      expect found.any(term => {
        term.label.replace("-", " ") == subject.text and (term.left, term.right) == (1, 1)
      })
    } else {
      expect found.count(term => wordings.has(term.label) and (term.left, term.right) == (0, 1))
        == 1
    }
  }
}

test "a negation is no term by itself" (denial: Denial) {
  expect counted([denial.text()], ["Neither's. Nor's. Hardly's. Not's."]) == ""
}

test "a word that only stems like \"not\" isn't folded with a negated term" {
  expect counted(["Notting Hill", "Notting Hill"], ["Not a hill"])
    == "notting hill 2:0, not a hill 0:1"
}

// What a negation reaches.

test "a negation reaches past \"find it\"" with scenarios {
  input = """
    group,review
    admirers,Funny.
    admirers,Funny.
    doubters,I didn't find it funny.
    doubters,I didn't find it funny at all.
    doubters,Neither funny nor moving.
    """

  stdout = """
    term                  reviews  admirers  doubters    lean
    didn't find it funny        3         0         3   0.375
    funny                       2         2         0  -0.375

    """

  with_tool(() => {
    expect run_command("--table", input: input) == CommandResult { stdout }
  })
}

test "a negation reaches past the small words" with scenarios {
  input = """
    group,review
    admirers,The best.
    admirers,Real.
    doubters,Not the best.
    doubters,Not as good.
    doubters,It didn't really feel real.
    doubters,I didn't find this at all scary.
    doubters,It wasn't any fun.
    """

  stdout = """
    term                           reviews  admirers  doubters    lean
    best                                 1         1         0  -0.264
    didn't find this at all scary        1         0         1   0.125
    didn't really feel real              1         0         1   0.125
    not as good                          1         0         1   0.125
    not the best                         1         0         1   0.125
    real                                 1         1         0  -0.264
    wasn't any fun                       1         0         1   0.125

    """

  with_tool(() => {
    expect run_command("--table --min-reviews 1", input: input) == CommandResult { stdout }
  })
}

test "a negation reaches a whole phrase" with scenarios {
  input = """
    group,review
    admirers,My cup of tea.
    admirers,A page-turner.
    doubters,Not my cup of tea.
    doubters,Not really my cup of tea.
    doubters,Hardly a page turner.
    """

  stdout = """
    term                  reviews  admirers  doubters    lean
    not my cup of tea           2         0         2   0.286
    cup of tea                  1         1         0  -0.231
    hardly a page turner        1         0         1   0.167
    page-turner                 1         1         0  -0.231

    """

  with_tool(() => {
    expect run_command("--table --min-reviews 1", input: input) == CommandResult { stdout }
  })
}

test "a negated phrase keeps its first word" {
  expect counted(["Well-written"], ["Not well written. Not well-written."])
    == "not well written 0:1, well-written 1:0"
  expect counted(["Five-star. One-star"], ["Not five stars", "Not one star"])
    == "five-star 1:0, not five stars 0:1, not one star 0:1, one-star 1:0"
}

test "a negation crosses any kind of space" {
  space = each(" ", "  ", "\t", "\u{a0}", "\u{2009}", "\u{3000}")
  expect counted(["Not{space}funny"], ["."]) == "not funny 1:0"
}

// What stops it.

test "a negation doesn't reach past \"only\", \"been\" or half of \"find it\"" with scenarios {
  input = """
    group,review
    admirers,Not only funny.
    admirers,I have never been so gripped.
    admirers,Wasn't it lovely?
    doubters,I didn't find it. Funny.
    doubters,I didn't find the map.
    doubters,I don't think it's good.
    """

  stdout = """
    term         reviews  admirers  doubters    lean
    funny              2         1         1   0.000
    don't think        1         0         1   0.200
    good               1         0         1   0.200
    gripped            1         1         0  -0.200
    lovely             1         1         0  -0.200
    map                1         0         1   0.200

    """

  with_tool(() => {
    expect run_command("--table --min-reviews 1", input: input) == CommandResult { stdout }
  })
}

test "a negation stops at punctuation and at a word that it doesn't pass" {
  expect counted([each("No, funny", "Not only funny", "Funny it is not")], ["."]) == "funny 1:0"
}

test "any word or mark that a negation doesn't pass stops it" (denial: Denial, rest: [Passed]) {
  stop = each("find", "found", "it", "this", "them", "find it's", "find, it", "only", ",", "\n")
  after = rest.map(word => word.text).join(" ")
  expect counted(["{denial.text()} {stop} {after} funny"], ["."]) == "funny 1:0"
}

test "neither a negation nor a phrase crosses any kind of line break" {
  end = each("\n", "\r\n", "\r", "\u{b}", "\u{c}", "\u{85}", "\u{2028}", "\u{2029}")
  expect counted(["No{end}Funny"], ["."]) == "funny 1:0"
  expect counted(["Slow-burn"], ["Slow{end}burn"]) == "burn 0:1, slow 0:1, slow-burn 1:0"
}
