// Which files a run replaces, and which it refuses to.
import server/scenarios { CommandResult, read_file, run_command, write_file }
import ./command {
  few_reviews, few_reviews_table, ignore_warning, may_counts, may_reviews, refusal, run_with_list,
  with_tool,
}

const may_be_original =
  "may hold your reviews or your list, so remove the file or choose another name"

// The files that the run reads.

test "--out doesn't replace the file of reviews" with scenarios {
  with_tool(() => {
    expect run_command("in.csv -o ./in.csv") == refusal(2, "--out is the file of reviews")
    expect read_file("in.csv") == few_reviews
  })
}

test "--out doesn't replace the list of terms" with scenarios {
  with_tool(() => {
    write_file("terms.txt", "warm")
    expect run_command(
      "in.csv --terms terms.txt -o ./terms.txt {each("", "--table", "--min-reviews 9")}"
    ) == refusal(2, "--out is the list of terms")
    expect read_file("terms.txt") == "warm"
  })
}

test "the CSV doesn't overwrite the reviews or the list, and then no poster is saved"
    with scenarios {
  with_tool(() => {
    write_file("list.csv", "warm")
    expect run_command("reviews.csv -o {each("reviews.svg", "./reviews")} --csv")
      == refusal(2, "the .csv file beside --out is the file of reviews")
    expect run_command("-o reviews.svg --csv", input: may_reviews)
      == refusal(2, "the .csv file beside --out {may_be_original}")
    expect run_command("reviews.csv --terms list.csv -o list.svg --csv")
      == refusal(2, "the .csv file beside --out is the list of terms")
    expect run_command("reviews.csv --table --csv -o reviews.csv")
      == refusal(2, "--out is the file of reviews")

    expect read_file("reviews.csv") == may_reviews and read_file("list.csv") == "warm"
    expect ["reviews.svg", "reviews", "list.svg"].all(name => read_file(name) is none)
  })
}

// Any other file that may be the shop's own.

// Each way to run that saves to a file named kept.csv, and what a refusal calls that file.
table Saving    | options: Str                | file_name: Str {
  poster        | "-o kept.csv"               | "--out"
  plain_table   | "-o kept.csv --table"       | "--out"
  csv_table     | "-o kept.csv --table --csv" | "--out"
  beside_poster | "-o kept.svg --csv"         | "the .csv file beside --out"
}

// Expects every way of saving to refuse a file that holds `kept`, though the run never opens that
// as an input. It gets any list in a file, and the reviews in a file or through a pipe.
fn expect_kept(kept: [u8], input: Str = few_reviews, list: Str? = none, options: Str = "") {
  saving = each(Saving.all)
  line = "{each("", "copy.csv")} {options} {saving.options}"
  with_tool(() => {
    write_file("copy.csv", input)
    write_file("kept.csv", kept)
    result = if list is some(text) {
      run_with_list(line, text, input)
    } else {
      run_command(line, input: input)
    }

    messages = result.stderr.lines().filter(message => not message.starts_with("The wording "))
    expect CommandResult { ..result, stderr: "{messages.join("\n")}\n" }
      == refusal(2, "{saving.file_name} {may_be_original}")
    expect scenarios.read_file_bytes("kept.csv") == kept and read_file("kept.svg") is none
  })
}

type Contents = List<u8> where not it.is_empty()

// A pipe can make reviews out of anything, so no form of file is safe to lose.
test "no run replaces a file that the program didn't write" (kept: Contents) with scenarios {
  expect_kept(kept, list: each(none, some("warm")))
}

test "no run replaces the original of its reviews, even if it gets only some of them"
    with scenarios {
  (original, input) = each(
    (few_reviews, few_reviews),
    (may_reviews, may_reviews),
    (few_reviews, few_reviews.lines()[..5].join("\n")),
    ("Reviews of 2026\n{few_reviews}", few_reviews),
  )
  expect_kept(original, input)
}

test "no run replaces the original of its reviews, whatever its columns are called" with scenarios {
  input = "Stars;Text\n1;Dull\n1;Dull\n5;Warm\n"
  expect_kept(input, input, options: "--group-column stars --review-column text")
}

test "no run replaces a file that's only like a poster or a table" with scenarios {
  expect_kept(
    each(
      "group,total\na,1\n",
      "\"unclosed",
      "term\treviews\tlean\n",
      "term reviews lean\n",
      "<?xml?><reviews/>",
      `<svg xmlns="http://www.w3.org/2000/svg" `,
      "<svg xmlns=\"http://www.w3.org/2000/svg\" >\n<text>Warm</text>\n</svg>\n",
    )
  )
}

test "no run replaces a file that's only like a CSV of counts" with scenarios {
  expect_kept(
    each(
      "term,reviews,group\nspring,Warm.,fans\n",
      "term,reviews,group,stars,year\n",
      "term,reviews,group,stars,lean\nspring,Warm.,fans,5,1\n",
      "{may_counts}{few_reviews}",
      "{may_counts}\"unclosed",
    )
  )
}

// The program's own earlier outputs.

test "any run may replace an earlier poster or table, or an empty file" with scenarios {
  command = "{each("", "in.csv")} -o out.svg"
  with_tool(() => {
    poster = run_command("in.csv").stdout
    bare_table = run_command("in.csv --table --min-reviews 9").stdout
    for old_contents in [poster, few_reviews_table, bare_table, ""] {
      write_file("out.svg", old_contents)
      expect run_command(command, input: few_reviews).exit_code == 0
      expect read_file("out.svg") == poster
    }
  })
}

test "running the same command again brings the poster and its CSV up to date" with scenarios {
  with_tool(() => {
    expect run_command("reviews.csv -o may.svg --csv")
      == CommandResult { stderr: "Drew 6 of 6 terms.\n" }
    write_file("reviews.csv", few_reviews)
    expect run_command("reviews.csv -o may.svg --csv").exit_code == 0
    expect read_file("may.svg") == run_command("reviews.csv").stdout
    expect read_file("may.csv") == run_command("reviews.csv --table --csv").stdout
  })
}

test "with --csv, a run that reads standard input replaces an earlier CSV of counts"
    with scenarios {
  command = each("-o may.svg --csv", "-o may.csv --table --csv")
  with_tool(() => {
    expect run_command(command, input: few_reviews).exit_code == 0
    expect run_command(command, input: may_reviews).exit_code == 0
    expect read_file("may.csv") == may_counts
  })
}

test "without --csv, no run replaces an earlier CSV of counts" with scenarios {
  with_tool(() => {
    write_file("may.csv", may_counts)
    expect run_command(
      "{each("", "in.csv")} -o may.csv {each("", "--table")}",
      input: few_reviews,
    ).exit_code == 2
    expect read_file("may.csv") == may_counts
  })
}

test "no run replaces an earlier output that the shop has added reviews, wordings or a note to"
    with scenarios {
  added = each(few_reviews, "warm | kind\n", "Order more copies.\n")
  expect_kept("{each(few_reviews_table, may_counts)}{added}", list: each(none, some("warm | kind")))
}

test "no run replaces an earlier output that it reads as its list" with scenarios {
  output = each(few_reviews_table, "term,reviews,fans,critics,lean\nwarm,2,2,0,-0.334\n")
  expect_kept(output, few_reviews, each(output, output.lines()[1]))
}

test "no run replaces an earlier output that it reads as its reviews" with scenarios {
  (output, options) = each(
    (may_counts, "--group-column reviews --review-column term"),
    (
      "term  reviews  a;b  c  lean\nx; warm  1  1  0  0.000\ny; flat  1  1  0  0.000\n",
      "--group-column 'term  reviews  a' --review-column 'b  c  lean'",
    ),
  )
  expect_kept(output, output, "", "{options} --min-reviews 1")
}

test "an earlier CSV isn't replaced if all or some of its rows are read as the reviews"
    with scenarios {
  // By lean, the whole file has four groups, though only two came through.
  (group_column, piped) =
    each(("reviews", may_counts), ("lean", may_counts.lines()[..3].join("\n")))
  options = "--group-column {group_column} --review-column term --min-reviews 1 --csv"
  with_tool(() => {
    write_file("may.csv", may_counts)
    expect run_command(
      "{options} {each("-o may.svg", "-o may.csv --table")}",
      input: piped,
    ).exit_code == 2
    expect read_file("may.csv") == may_counts and read_file("may.svg") is none
  })
}

// Which fault is reported, if a run has several.

test "an --out that's the list is reported before anything about the reviews" with scenarios {
  (options, name) =
    each(("-o list.csv", "--out"), ("-o list.svg --csv", "the .csv file beside --out"))
  with_tool(() => {
    write_file("list.csv", "warm | kind\n")
    write_file("no-groups.csv", "name,review\nAnn,Warm.\n")
    expect run_command(
      "{each("no-groups.csv", "missing.csv", "in.csv")} --terms list.csv {options}"
    ) == refusal(2, "{name} is the list of terms")
  })
}

test "a fault in the list or the reviews is reported before a file that can't be replaced"
    with scenarios {
  with_tool(() => {
    write_file("notes.txt", "Order more copies.\n")
    expect run_with_list("-o terms.txt", "|")
      == refusal(2, "the list of terms, line 1: a wording is empty")
    expect run_command("notes.txt -o notes.txt")
      == refusal(1, "the first row has no column named \"group\"")
    expect run_command("in.csv --min-reviews 4 -o {each("notes.txt", "in.csv")}")
      == refusal(1, "there are no terms to draw with --min-reviews 4")
    expect read_file("notes.txt") == "Order more copies.\n"
  })
}

test "a refused --out is reported after the warnings, and before the CSV beside it" with scenarios {
  with_tool(() => {
    write_file("in.txt", "Order more copies.\n")
    refused = refusal(2, "--out {may_be_original}")
    expect run_command("in.csv -o in.txt --csv --ignore sea")
      == CommandResult { ..refused, stderr: ignore_warning("sea") + refused.stderr }
  })
}
