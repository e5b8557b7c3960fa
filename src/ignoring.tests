// Which terms an --ignore drops, and when it's reported.
import shlex
import server/scenarios { CommandResult, run_command }
import ./command { ignore_warning, run_with_list, with_tool }
import ./counting { listed }
import ./denials { Denial, Subject }
import ./terms { count, select }

// What it drops.

test "ignored terms are left out" with scenarios {
  with_tool(() => {
    result = run_command("in.csv --table --ignore stories --ignore warm")
    expect result.stdout.lines().map(line => line.cut(' ').0) == ["term", "plot", "dull", "funny"]
  })
}

test "ignoring a word drops its variants, but not a phrase that has it" {
  terms = count(["Books. Book club. Plot twist", "Not funny"], ["Book club. Plot twist. Sea"])
  kept = select(terms, 1, ["BOOK", "plot-twists", "isn't funny", "?"])
  expect kept.map(term => term.label) == ["book club", "sea"]
}

test "ignoring a negated term drops all of its wordings" with scenarios {
  input = """
    group,review
    admirers,Funny.
    admirers,Funny. Warm.
    doubters,I didn't find it funny.
    doubters,Hardly funny. Hardly warm.
    """

  stdout = """
    term         reviews  admirers  doubters    lean
    funny              2         2         0  -0.334
    hardly warm        1         0         1   0.200
    warm               1         1         0  -0.200

    """

  with_tool(() => {
    expect run_command("--table --min-reviews 1 --ignore 'not funny'", input: input)
      == CommandResult { stdout }
  })
}

test "ignoring one negation of a term drops them all" (said: Denial, ignored: Denial) {
  subject = each(Subject.all)
  terms = count([subject.hyphenated()], ["{said.text()} {subject.text}"])
  kept = select(terms, 1, ["{ignored.text()} {subject.text}"])
  expect kept.map(term => (term.label, term.right)) == [(subject.hyphenated(), 0)]
}

test "ignoring a negated term drops no other term" (said: Denial, ignored: Denial) {
  subject = each(Subject.all)
  terms = count([subject.hyphenated()], ["{said.text()} {subject.text}"])
  others =
    Subject.all.filter(other => other != subject).map(other => "{ignored.text()} {other.text}")
  expect select(terms, 1, others) == terms
}

test "an --ignore matches a listed term by any of its wordings" with scenarios {
  with_tool(() => {
    result = run_with_list("--table --ignore cosy --ignore 'not cosy'", "warm | cosy")
    expect result.stderr.lines().filter(line => line.starts_with("--ignore"))
      == ignore_warning("not cosy").lines()
    expect not result.stdout.contains("warm")
  })
}

test "ignoring any wording drops its term, and ignoring its negation drops the negated term" {
  list = "Gorgeous | beautiful | lovely | not ugly"
  praise: List<Text> = ["Beautiful", "Never ugly"]
  doubt: List<Text> = ["Not gorgeous"]
  expect listed(list, praise, doubt, [each("gorgeous", "LOVELY!", "hardly ugly")])
    == "not gorgeous 0:1"
  expect listed(list, praise, doubt, ["isn't very lovely"]) == "Gorgeous 2:0"
}

// The warning for one that matches no term.

test "an --ignore that matches no term is reported" with scenarios {
  input = """
    group,review
    admirers,The Salt Lantern is funny.
    admirers,I loved The Salt Lantern. Funny.
    doubters,The Salt Lantern is flat.
    """

  stdout = """
    term          reviews  admirers  doubters   lean
    salt lantern        3         2         1  0.000

    """

  stderr = ignore_warning("The Salt Lantern")
  with_tool(() => {
    expect run_command("--table --ignore 'The Salt Lantern' --ignore funny", input: input)
      == CommandResult { stdout, stderr }
  })
}

// What may be given to --ignore, and whether it's a term of `few_reviews`.
table Ignored | text: Str   | is_term: Bool {
  common      | "plot"      | true
  variant     | "PLOTS"     | true
  rare        | "funny"     | true
  unused      | "sea"       | false
  negated     | "not warm"  | false
  with_filler | "The story" | false
  small_word  | "the"       | false
  no_word     | "?"         | false
  empty       | ""          | false
}

fn ignoring(list: [Ignored]) -> Text {
  shlex.join(list.flat_map(ignored => ["--ignore", ignored.text]))
}

// A --min-reviews of 3 leaves out the rare term, and 4 leaves nothing to draw.
test "an --ignore matches a term or is reported, never both" (list: [Ignored]) with scenarios {
  command = "in.csv {each("", "--table")} --min-reviews {each(3, 4)}"
  warnings = list.filter(it => not it.is_term).map(it => ignore_warning(it.text)).join("")
  with_tool(() => {
    quiet = run_command("{command} {ignoring(list.filter(it => it.is_term))}")
    expect not quiet.stderr.contains("--ignore")
    expect run_command("{command} {ignoring(list)}")
      == CommandResult { ..quiet, stderr: warnings + quiet.stderr }
  })
}

test "an --ignore of a word that's only used in a phrase matches no term" with scenarios {
  input = "group,review\nadmirers,Salt lantern\ndoubters,Salt lantern\n"
  with_tool(() => {
    expect run_command("--table --ignore lantern", input: input).stderr == ignore_warning("lantern")
  })
}

test "a warning is one line, even if the --ignore isn't" with scenarios {
  with_tool(() => {
    expect run_command("in.csv --table --ignore 'salt\nlantern'").stderr
      == ignore_warning(`salt\x0alantern`)
  })
}
