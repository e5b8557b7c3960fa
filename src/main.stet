// The command. It does all the reading and writing, and the other modules only compute.
import cli
import csv
import io
import system
import ./layout
import ./poster
import ./report
import ./reviews
import ./terms

type Positive = Int where it >= 1, "has to be at least 1"

// Draws a word cloud of what two groups of readers said, from a CSV file of their reviews.
data Options {
  file: cli.File?,                    // the reviews (standard input if it's left out)
  out: cli.File?,                     // where to save the result (standard output if it's left out)
  title: Text = "What readers said",  // the poster's heading
  width: poster.Width = 1600,         // the poster's width in pixels
  height: poster.Height = 1100,       // the poster's height in pixels
  table: Bool,                        // list the terms and their counts in place of the poster
  left: Text?,                        // the group to put on the left
  right: Text?,                       // the group to put on the right
  group_column: Text = "group",       // the column that has each review's group
  review_column: Text = "review",     // the column that has each review's text
  min_reviews: Positive = 2,          // leave out terms that fewer reviews use
  ignore: List<Text>,                 // leave out this term and its variants
}

Options is cli.Cli {
  file as "FILE",
  out as "-o --out",
  ignore as "--ignore TERM",
  left as "--left GROUP",
  right as "--right GROUP",
  group_column as "--group-column NAME",
  review_column as "--review-column NAME"
}

// The ways that a run can fail. Each one holds the message for the user.
type Failure = bad_reviews(Text) | bad_option(Text) | read_failed(Text) | write_failed(Text)

// `source` is the file that the bytes came from, even if that was by way of standard input.
data Input { bytes: List<u8>, source: io.Stat? }

fn read_input(file: cli.File?) -> Input {
  if file is some(named) {
    return Input { bytes: io.reader(named.path()).read_all(), source: io.stat(named.path()) }
  }

  redirected = io.open_stdin() else return Input { bytes: io.read_stdin(), source: none }
  Input { bytes: redirected.read_all(), source: redirected.stat() }
}

fn parse_groups(input: Input, options: Options) -> reviews.Groups {
  text = input.bytes.utf8() else fail Failure.bad_reviews("the reviews aren't UTF-8 text")
  selection = reviews.Selection {
    group_column: options.group_column,
    review_column: options.review_column,
    left: options.left,
    right: options.right,
  }

  reviews.parse(text, selection) catch e {
    fail Failure.bad_reviews(match e {
      reviews.Problem(problem) => problem.message()
      csv.ParseError(error) => "{error}"
    })
  }
}

fn overwrites(out: cli.File?, input: Input) -> Bool {
  out is some(file)
    and input.source is some(source)
    and io.stat(file.path()) is some(existing)
    and existing.is_same_file(source)
}

fn write(out: cli.File?, output: Str, input: Input) {
  // Nothing is saved until the output is known not to be the file of reviews.
  claim before io.save_or_print(_, _) { overwrites returned false }

  {
    if overwrites(out, input) { fail Failure.bad_option("--out is the file of reviews") }
    io.save_or_print(out?.path(), add => add(output))
  } catch io.Error(e) {
    fail Failure.write_failed("{e}")
  }
}

fn run(options: Options) {
  input = read_input(options.file) catch e { fail Failure.read_failed("{e}") }
  groups = parse_groups(input, options)
  if groups.skipped > 0 {
    io.print_error("Skipped {groups.skipped.with_noun("row", "rows")}: blank, or in neither group.")
  }

  counted = terms.count(groups.left.reviews, groups.right.reviews)
  used = terms.select(counted, options.min_reviews, options.ignore)
  if options.table {
    return write(options.out, report.term_table(groups, used), input)
  }

  if used.is_empty() {
    fail Failure.bad_reviews("there are no terms to draw with --min-reviews {options.min_reviews}")
  }

  page = poster.Page { width: options.width, height: options.height }
  cloud = layout.lay_out(used, page.cloud_area(), page.largest_size())
  write(options.out, poster.draw(cloud, groups, options.title, page), input)
  io.print_error(report.summary(cloud, groups))
}

fn report_error(exit_code: u8, message: Str) -> u8 {
  io.report(exit_code, "diffcloud: {system.unquoted_line(message)}")
}

fn main() -> u8 {
  options = cli.read<Options>("diffcloud") catch e { return cli.report(e) }
  run(options) catch failure {
    return match failure {
      :bad_reviews(message) => report_error(1, message)
      :bad_option(message) | :read_failed(message) => report_error(2, message)
      :write_failed(message) => report_error(3, message)
    }
  }

  0
}
