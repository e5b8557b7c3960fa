// Helpers for the tests that run the real main on a simulated machine.
import server/scenarios { CommandResult, run_command, write_file }
import ./main

pub const few_reviews = """
  group,review
  admirers,"A warm story, warm and funny."
  admirers,Warm. The plot is funny.
  admirers,The story is warm.
  doubters,A dull plot.
  doubters,Dull dull dull. The story and the plot.
  """

pub const few_reviews_table = """
  term   reviews  admirers  doubters    lean
  plot         3         1         2   0.223
  story        3         2         1  -0.059
  warm         3         3         0  -0.375
  dull         2         0         2   0.375
  funny        2         2         0  -0.286

  """

pub const may_reviews = """
  group,review
  admirers,"A slow burn. Warm, funny."
  admirers,Warm. A slow burn.
  admirers,Funny. Warm.
  doubters,Too long. Not funny.
  doubters,"Flat, too long."
  doubters,Wasn't funny. Flat. Too long.

  """

pub const may_counts = """
  term,reviews,admirers,doubters,lean
  too long,3,0,3,0.429
  warm,3,3,0,-0.429
  flat,2,0,2,0.334
  funny,2,2,0,-0.334
  not funny,2,0,2,0.334
  slow burn,2,2,0,-0.334

  """

// The machine starts with two files of reviews.
pub fn with_tool(scene: fn()) {
  scenarios.run(
    main.main,
    autostart: false,
    files: [("in.csv", few_reviews), ("reviews.csv", may_reviews)],
    scene,
  )
}

// Runs the command on these reviews, with this list of terms.
pub fn run_with_list(options: Str, list: [u8], input: Str = few_reviews) -> CommandResult {
  write_file("terms.txt", list)
  run_command("--terms terms.txt {options}", input: input)
}

pub fn refusal(exit_code: u8, message: Str) -> CommandResult {
  CommandResult { exit_code, stderr: "diffcloud: {message}\n" }
}

pub fn ignore_warning(ignored: Str) -> Text { "--ignore \"{ignored}\" matches no term.\n" }

pub fn unused_warning(wording: Str) -> Text { "The wording \"{wording}\" matches no review.\n" }
