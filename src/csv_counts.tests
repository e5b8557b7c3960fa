// The CSV of counts that --csv prints or saves.
import csv
import server/scenarios { CommandResult, read_file, run_command, write_file }
import ./command { few_reviews, may_counts, refusal, run_with_list, unused_warning, with_tool }

// With --table.

test "the table is printed or saved as CSV" with scenarios {
  out = each("counts.csv", "counts.txt")
  with_tool(() => {
    expect run_command("reviews.csv --table --csv") == CommandResult { stdout: may_counts }
    expect run_command("reviews.csv --table --csv -o {out}") == CommandResult {}
    expect read_file(out) == may_counts
    expect (read_file("counts.csv") is none) == (out != "counts.csv")
  })
}

test "the CSV follows the options that choose terms and sides" with scenarios {
  with_tool(() => {
    expect run_command("reviews.csv --table --csv --left doubters --min-reviews 3 --ignore warm")
      == CommandResult { stdout: "term,reviews,doubters,admirers,lean\ntoo long,3,3,0,-0.429\n" }
    expect run_command("reviews.csv --table --csv --min-reviews 4")
      == CommandResult { stdout: "term,reviews,admirers,doubters,lean\n" }
  })
}

test "the CSV quotes terms and groups, and has a first wording as it's typed" with scenarios {
  list = "Couldnt put it down\nFunny, Wise | funny | witty\n\"Wow\" | gorgeous\n"
  input = [
    `group,review`,
    `"fans, mostly",Couldn't put it down. Witty.`,
    `"fans, mostly",Could not put it down. Gorgeous. Café.`,
    `"fans, mostly",Funny. Gorgeous.`,
    `"the ""maybe"" shelf",Witty. Café.`,
  ].join("\n")

  rows = [
    `term,reviews,"fans, mostly","the ""maybe"" shelf",lean`,
    `"Funny, Wise",3,2,1,0.077`,
    `"""Wow""",2,2,0,-0.200`,
    `café,2,1,1,0.167`,
    `Couldnt put it down,2,2,0,-0.200`,
  ]

  with_tool(() => {
    expect run_with_list("--table --csv", list, input) == CommandResult {
      stdout: "{rows.join("\n")}\n",
      stderr: unused_warning("Funny, Wise") + unused_warning(`"Wow"`),
    }
  })
}

// Beside a poster.

const drew_may = CommandResult { stderr: "Drew 6 of 6 terms.\n" }

test "the CSV is saved under the poster's name, and the poster is as without it" with scenarios {
  (out, beside) = each(
    ("window/may.v2.svg", "window/may.v2.csv"),
    ("poster", "poster.csv"),
    ("old.csv/poster", "old.csv/poster.csv"),
    ("may.csv.svg", "may.csv.csv"),
    ("postercsv", "postercsv.csv"),
    ("may.", "may.csv"),
    (".may", ".may.csv"),
  )
  with_tool(() => {
    for folder in ["window", "old.csv"] { write_file("{folder}/kept", "") }
    expect run_command("reviews.csv --out {out}") == drew_may and read_file(beside) is none
    expect run_command("reviews.csv --out {out} --csv") == drew_may
    expect read_file(out) == run_command("reviews.csv").stdout
    expect read_file(beside) == may_counts
  })
}

test "the saved CSV can be read as CSV" with scenarios {
  stdout = """
    term       reviews  2  3    lean
    burn             1  1  0  -0.143
    flat             1  1  0  -0.143
    funny            1  1  0  -0.143
    long             1  0  1   0.250
    not funny        1  1  0  -0.143
    slow             1  1  0  -0.143
    warm             1  0  1   0.250

    """

  with_tool(() => {
    expect run_command("reviews.csv --out may.v2.svg --csv") == drew_may
    expect run_command(
      "may.v2.csv --table --group-column reviews --review-column term --min-reviews 1"
    ) == CommandResult { stdout }
  })
}

test "a poster with --csv needs an --out that doesn't end in .csv" with scenarios {
  out = each("poster.csv", "poster.CSV", "poster.cSv", ".csv")
  with_tool(() => {
    expect run_command("reviews.csv --csv") == refusal(2, "a poster with --csv needs an --out")
    expect run_command("reviews.csv --out {out} --csv")
      == refusal(2, "a poster with --csv needs an --out that doesn't end in .csv")
    expect read_file(out) is none and read_file("poster.csv") is none
    expect run_command("reviews.csv --out {out}") == drew_may
  })
}

test "with no terms to draw, neither the poster nor its CSV is written" with scenarios {
  with_tool(() => {
    expect run_command("reviews.csv -o may.svg --csv --min-reviews 4")
      == refusal(1, "there are no terms to draw with --min-reviews 4")
    expect read_file("may.svg") is none and read_file("may.csv") is none
  })
}

// What a review may say. The last is too wide for a poster.
const remarks: List<Text> = ["Warm", "not warm", "slow burn", "witty", "Café", "ha".repeat(100)]

type Remark = Int where 0 <= it < 6

type Reviews = List<List<Remark>> where it.size <= 6

fn rows_of(group: Str, said: Reviews) -> Text {
  said.map(review => "{group},The. {review.map(at => remarks[at]).join(". ")}\n").join("")
}

test "--csv has the table's rows, and leaves the poster alone" (left: Reviews, right: Reviews)
    with scenarios {
  input = "group,review\n{rows_of("fans", left)}{rows_of("critics", right)}"
  options = each("", "--min-reviews 1 --left fans --ignore warm --terms terms.txt")
  with_tool(() => {
    write_file("terms.txt", `"Wit", dry | witty`)
    plain = run_command("{options} --table", input: input)
    printed = run_command("{options} --table --csv", input: input)
    expect CommandResult { ..printed, stdout: plain.stdout } == plain
    expect csv.rows(printed.stdout, ',').map(row => row.join(" "))
      == plain.stdout.lines().map(line => line.words().list().join(" "))

    alone = run_command("{options} -o alone.svg", input: input)
    expect run_command("{options} -o both.svg --csv", input: input) == alone
    expect read_file("both.svg") == read_file("alone.svg")
    expect read_file("both.csv") == if alone.exit_code == 0 { printed.stdout } else { none }
  })
}

// When a save fails.

test "a poster or a CSV that can't be saved is reported" with scenarios {
  with_tool(() => {
    for folder in ["a.svg", "b.csv"] { write_file("{folder}/kept", "") }
    expect run_command("reviews.csv -o a.svg --csv").exit_code == 3 and read_file("a.csv") is none
    expect run_command("reviews.csv -o . --csv") == refusal(3, "--out isn't the name of a file")

    result = run_command("reviews.csv -o b.svg --csv")
    expect result.exit_code == 3
    expect result.stderr.starts_with("{drew_may.stderr}diffcloud: \"b.csv\": ")
    expect read_file("b.svg") == run_command("reviews.csv").stdout
  })
}

test "whatever fails, the poster and its CSV are whole, and success means that both were saved"
    with scenarios {
  with_tool(() => {
    poster = run_command("reviews.csv").stdout
    expect run_command("-o may.svg --csv", input: few_reviews).exit_code == 0
    (old_poster, old_counts) = (read_file("may.svg"), read_file("may.csv"))
    exit_code = simulate(() => run_command("reviews.csv -o may.svg --csv").exit_code)
    expect read_file("may.svg") == poster or (exit_code != 0 and read_file("may.svg") == old_poster)
    expect read_file("may.csv") == may_counts
      or (exit_code != 0 and read_file("may.csv") == old_counts)

    expect run_command("reviews.csv -o may.svg --csv") == drew_may
    expect read_file("may.svg") == poster and read_file("may.csv") == may_counts
  })
}
