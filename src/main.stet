// The command. It does all the reading and writing, and the other modules only compute.
import cli
import csv
import io
import system
import ./report
import ./reviews
import ./terms

type Positive = Int where it >= 1, "has to be at least 1"

// Draws a word cloud of what two groups of readers said, from a CSV file of their reviews.
data Options {
  file: cli.File?,                 // the reviews (standard input if it's left out)
  left: Text?,                     // the group to put on the left
  right: Text?,                    // the group to put on the right
  group_column: Text = "group",    // the column that has each review's group
  review_column: Text = "review",  // the column that has each review's text
  min_reviews: Positive = 2,       // leave out terms that fewer reviews use
}

Options is cli.Cli {
  file as "FILE",
  left as "--left GROUP",
  right as "--right GROUP",
  group_column as "--group-column NAME",
  review_column as "--review-column NAME"
}

// The ways that a run can fail. Each one holds the message for the user.
type Failure = bad_reviews(Text) | read_failed(Text) | write_failed(Text)

fn read_groups(options: Options) -> reviews.Groups {
  input = io.reader_or_stdin(options.file?.path()).read_all() catch e {
    fail Failure.read_failed("{e}")
  }

  text = input.utf8() else fail Failure.bad_reviews("the reviews aren't UTF-8 text")
  selection = reviews.Selection {
    group_column: options.group_column,
    review_column: options.review_column,
    left: options.left,
    right: options.right,
  }

  reviews.parse(text, selection) catch e {
    fail Failure.bad_reviews(match e {
      reviews.Problem(problem) => problem.message()
      csv.ParseError(error) => "{error}"
    })
  }
}

fn run(options: Options) {
  groups = read_groups(options)
  used = terms.count(groups.left.reviews, groups.right.reviews)
    .filter(term => term.reviews() >= options.min_reviews)
  output = report.term_table(groups, used)
  io.with_stdout(add => add(output)) catch e { fail Failure.write_failed("{e}") }
  if groups.skipped > 0 {
    io.print_error("Skipped {groups.skipped.with_noun("row", "rows")}: blank, or in neither group.")
  }
}

fn report_error(exit_code: u8, message: Str) -> u8 {
  io.report(exit_code, "diffcloud: {system.unquoted_line(message)}")
}

fn main() -> u8 {
  options = cli.read<Options>("diffcloud") catch e { return cli.report(e) }
  run(options) catch failure {
    return match failure {
      :bad_reviews(message) => report_error(1, message)
      :read_failed(message) => report_error(2, message)
      :write_failed(message) => report_error(3, message)
    }
  }

  0
}
