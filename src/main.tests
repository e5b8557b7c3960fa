// The command as a whole: what it reads, what it prints and what it refuses.
import server/scenarios { CommandResult, check_all_or_nothing, read_file, run_command }
import ./command { few_reviews, few_reviews_table, refusal, run_with_list, with_tool }

// Reading the reviews and the list.

test "reviews come from a file or from standard input" with scenarios {
  with_tool(() => {
    expect run_command("in.csv --table") == CommandResult { stdout: few_reviews_table }
    expect run_command("", input: few_reviews) == run_command("in.csv")
  })
}

test "a file of semicolons is read, though its reviews have lines with commas" with scenarios {
  input = """
    group;review
    admirers;Warm, and funny.
    doubters;"Slow, and too long.
    Flat characters, too.
    Sorry, not for me."

    """

  stdout = """
    term        reviews  admirers  doubters    lean
    characters        1         0         1   0.200
    flat              1         0         1   0.200
    funny             1         1         0  -0.200
    long              1         0         1   0.200
    slow              1         0         1   0.200
    sorry             1         0         1   0.200
    warm              1         1         0  -0.200

    """

  with_tool(() => {
    expect run_command("--table --min-reviews 1", input: input) == CommandResult { stdout }
  })
}

test "a file of tabs is read by its named columns and groups" with scenarios {
  input = [
    "Stars\tText",
    "5\tThe children. Cried. Warm.",
    "5\tA child. Cries.",
    "3\tWarm. Flat.",
    "1\t",
    "1\tFlat clichés.",
    "1\tA cliche. Warm.",
    "1\tFlat. Clichés.",
  ].join("\n")

  stdout = """
    term     reviews  5  1    lean
    clichés        3  0  3   0.375
    child          2  2  0  -0.375
    cried          2  2  0  -0.375
    flat           2  0  2   0.286
    warm           2  1  1  -0.067

    """

  stderr = "Skipped 2 rows: blank, or in neither group.\n"
  options = "--table --group-column stars --review-column text --left 5 --right 1"
  with_tool(() => {
    expect run_command(options, input: input) == CommandResult { stdout, stderr }
  })
}

// A thorough run damages this sample, so it has a little of everything.
test "a spreadsheet of untidy reviews makes a poster" with scenarios {
  input = [
    "\u{feff}Name;Group;Review",
    "Zoë;Fans;\"A 4½-star, \"\"couldn’t-put-it-down\"\" read;\r\nnot too long! 本当に\"",
    "Bo;fans;Never-ending clichés? No. Exceeded 1,000 hopes 🙂",
    "Cy;critics;It wasn´t my cup of tea. Cliche\u{301}d, 2.5/5",
    "Di;critics;",
  ].join("\r\n")
  with_tool(() => {
    result = run_command("--min-reviews 1 --title '<Salt & Sea>' --ignore reads", input: input)
    expect result.stderr == "Skipped 1 row: blank, or in neither group.\nDrew 10 of 10 terms.\n"
    expect result.stdout.contains("<title>critics: 1 of 1, Fans: 1 of 2</title>")
  })
}

test "skipped rows are reported" with scenarios {
  with_tool(() => {
    options = "--group-column stars --review-column text --left 1 --right 5"
    result = run_command(options, input: "stars,text\n1,Dull\n3,Fine\n5,Warm\n")
    expect result.stderr.starts_with("Skipped 1 row: blank, or in neither group.\n")
  })
}

test "bad input is refused with a reason" with scenarios {
  with_tool(() => {
    expect run_command("x") == refusal(2, "\"x\": no such file or folder")
    expect run_command("", input: [0xff]) == refusal(1, "the reviews aren't UTF-8 text")
    expect run_command("", input: "") == refusal(1, "the first row has no column named \"group\"")
    expect run_command("", input: "group,review\na,b\nb,slow, dull\n")
      == refusal(1, "a row has a different number of cells than the header, on line 3")
    expect run_command("", input: "{few_reviews}\nunsure,Hmm") == refusal(
      1,
      "choose two of these groups with --left and --right: admirers, doubters, unsure",
    )
  })
}

test "a wrong list is refused, with nothing written" with scenarios {
  input = """
    group,review
    admirers,Funny.
    admirers,Witty.
    doubters,Not funny.
    doubters,Dull.
    """

  options = each("--table", "-o out.svg")
  with_tool(() => {
    expect run_with_list(
      options,
      "funny | witty\n\n# Slow ones\nboring | dull\nslow | Bored\n",
      input,
    ) == refusal(2, "the list of terms, line 5: \"Bored\" or a variant of it is on an earlier line")
    expect run_with_list(options, "dull\nfunny | witty | hardly witty\n", input)
      == refusal(2, "the list of terms, line 2: \"hardly witty\" is a negation of \"witty\"")
    expect run_with_list(options, [0xff], input) == refusal(2, "the list of terms isn't UTF-8 text")
    expect run_command("in.csv --terms x {options}") == refusal(2, "\"x\": no such file or folder")
    expect read_file("out.svg") is none
  })
}

// The table.

test "terms that too few reviews use are left out" with scenarios {
  with_tool(() => {
    expect run_command("in.csv --table --min-reviews 3").stdout.lines()
      == few_reviews_table.lines()[..4]
    expect run_command("in.csv --min-reviews 0").exit_code == 2
  })
}

test "a very long term doesn't stretch the other rows of the table" with scenarios {
  long = "ha".repeat(100)
  with_tool(() => {
    rows = run_command("--table", input: "{few_reviews} {long}\ndoubters,{long}").stdout.lines()
    expect rows.filter(row => not row.starts_with(long)).map(row => row.size) == List.filled(6, 42)
  })
}

// The poster.

test "the poster is printed, or saved" with scenarios {
  with_tool(() => {
    printed = run_command("in.csv")
    expect printed.stdout.starts_with("<svg ") and printed.stderr == "Drew 5 of 5 terms.\n"
    expect run_command("in.csv -o out.svg") == CommandResult { stderr: printed.stderr }
    expect read_file("out.svg") == printed.stdout
  })
}

test "a term that doesn't fit is listed" with scenarios {
  long = "ha".repeat(100)
  with_tool(() => {
    result = run_command("", input: "{few_reviews} {long}\ndoubters,{long}")
    expect result.exit_code == 0
    expect result.stderr.lines().map(line => line.words().list().join(" ")) == [
      "Drew 5 of 6 terms. These didn't fit:",
      "term reviews admirers doubters lean",
      "{long} 2 0 2 0.334",
    ]
  })
}

test "the type shrinks until the most used term is drawn, even if rare ones aren't" with scenarios {
  rare = """
    warm witty wise tender vivid bleak tense eerie grim sharp brisk dense lush spare sly bold calm
    dark deep dull fresh grand harsh keen lean loud mild neat odd plain proud quick quiet rare raw
    rich rough sad short smart soft stark stern sweet taut thin tidy tough vague vast
    """

  input = [
    "group,review\n",
    "admirers,Beautifully written historical masterpiece.\n".repeat(60),
    "admirers,Beautifully written historical masterpiece. Funny.\n".repeat(30),
    "doubters,{rare.words().list().join(". ")}.\n".repeat(2),
  ].join("")

  with_tool(() => {
    result = run_command("", input: input)
    expect result.exit_code == 0 and result.stderr.starts_with("Drew 2 of 52 terms.")
    expect result.stdout.contains(">beautifully written historical masterpiece</text>")
    expect result.stdout.contains(">funny</text>")
  })
}

test "a poster is still saved if its most used term is too wide at every size" with scenarios {
  long = "ha".repeat(100)
  input =
    "group,review\n{"admirers,{long}. Warm.\n".repeat(2)}doubters,{long}. Flat.\ndoubters,Flat.\n"
  with_tool(() => {
    result = run_command("-o poster.svg", input: input)
    expect result.exit_code == 0 and result.stderr.starts_with("Drew 2 of 3 terms.")
    expect read_file("poster.svg") is some(saved)
      and saved.contains(">warm</text>")
      and saved.contains(">flat</text>")
  })
}

test "an empty poster is refused" with scenarios {
  with_tool(() => {
    expect run_command("in.csv --min-reviews 4")
      == refusal(1, "there are no terms to draw with --min-reviews 4")
  })
}

test "a poster that can't be saved is reported" with scenarios {
  with_tool(() => {
    expect run_command("in.csv -o no/out.svg")
      == refusal(3, "\"no/out.svg\": no such file or folder")
  })
}

test "whatever fails, no part of a poster is left" with scenarios {
  with_tool(() => check_all_or_nothing("in.csv -o out.svg"))
}
