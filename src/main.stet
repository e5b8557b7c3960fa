// The command. It reads the input and saves the output. sources.stet looks at a file before it's
// replaced, and the other modules only compute.
import cli
import csv
import io
import system
import ./layout
import ./poster
import ./report
import ./reviews { Groups }
import ./sources { ReviewSource, Sources }
import ./term_list { TermList }
import ./terms { Term }

// The program changes no file but by a save, and only once that file is known to be no risk to the
// list or the reviews.
claim never uses files except [files.read, io.save_or_print]
claim never uses files except [files.read, run]

claim before io.save_or_print(saved, _) {
  if saved is some(file) {
    any Sources.risk(known, path, _) returned none {
      identical(path, file) and known.reviews is not none
    }
  }
}

// What a message calls the CSV that's saved with a poster.
const beside_name = "the .csv file beside --out"

type Positive = Int where it >= 1, "has to be at least 1"

// Draws a word cloud of what two groups of readers said, from a CSV file of their reviews.
data Options {
  file: cli.File?,                    // the reviews (standard input if it's left out)
  out: cli.File?,                     // where to save the result (standard output if it's left out)
  title: Text = "What readers said",  // the poster's heading
  width: poster.Width = 1600,         // the poster's width in pixels
  height: poster.Height = 1100,       // the poster's height in pixels
  table: Bool,                        // list the terms and their counts in place of the poster
  csv: Bool,                          // write the table as CSV, or save that beside the poster
  left: Text?,                        // the group to put on the left
  right: Text?,                       // the group to put on the right
  group_column: Text = "group",       // the column that has each review's group
  review_column: Text = "review",     // the column that has each review's text
  min_reviews: Positive = 2,          // leave out terms that fewer reviews use
  ignore: List<Text>,                 // leave out this term and its variants
  terms: cli.File?,                   // a list of terms, one to a line, with | between wordings
}

Options is cli.Cli {
  file as "FILE",
  out as "-o --out",
  ignore as "--ignore TERM",
  terms as "--terms FILE",
  left as "--left GROUP",
  right as "--right GROUP",
  group_column as "--group-column NAME",
  review_column as "--review-column NAME"
}

fn Options.selection(self) -> reviews.Selection {
  reviews.Selection {
    group_column: @group_column,
    review_column: @review_column,
    left: @left,
    right: @right,
  }
}

// The ways that a run can fail. Each one holds the message for the user.
type Failure = bad_reviews(Text) | bad_option(Text) | read_failed(Text) | write_failed(Text)

// The files that a run saves. With no `out`, it prints.
data Outputs { out: Path?, csv_beside: Path? }

// Returns where the CSV is saved beside the poster, or none if the run doesn't save both.
fn csv_beside_poster(options: Options) -> Path? {
  claim if succeeds { (result is not none) == (options.csv and not options.table) }

  if not options.csv or options.table { return none }
  out = options.out else fail Failure.bad_option("a poster with --csv needs an --out")
  if out.text().lower_ascii().ends_with(".csv") {
    fail Failure.bad_option("a poster with --csv needs an --out that doesn't end in .csv")
  }

  beside = out.setting().with_extension("csv")
    else fail Failure.write_failed("--out isn't the name of a file")
  path: Path = "{beside}"
  path
}

fn read_list(file: cli.File?) -> TermList {
  named = file else return TermList()
  bytes = io.reader(named.path()).read_all() catch e { fail Failure.read_failed("{e}") }
  text = bytes.utf8() else fail Failure.bad_option("the list of terms isn't UTF-8 text")
  term_list.parse(text) catch problem {
    fail Failure.bad_option("the list of terms, {problem.message()}")
  }
}

// `file` is where the bytes came from, even if that was by way of standard input.
data Input { bytes: List<u8>, file: io.Stat? }

fn read_input(file: cli.File?) -> Input {
  if file is some(named) {
    return Input { bytes: io.reader(named.path()).read_all(), file: io.stat(named.path()) }
  }

  redirected = io.open_stdin() else return Input { bytes: io.read_stdin(), file: none }
  Input { bytes: redirected.read_all(), file: redirected.stat() }
}

fn read_reviews(options: Options) -> ReviewSource {
  input = read_input(options.file) catch e { fail Failure.read_failed("{e}") }
  text = input.bytes.utf8() else fail Failure.bad_reviews("the reviews aren't UTF-8 text")
  selection = options.selection()
  groups = reviews.parse(text, selection) catch e {
    fail Failure.bad_reviews(match e {
      reviews.Problem(problem) => problem.message()
      csv.ParseError(error) => "{error}"
    })
  }

  if groups.skipped > 0 {
    io.print_error("Skipped {groups.skipped.with_noun("row", "rows")}: blank, or in neither group.")
  }

  ReviewSource { groups, selection, file: input.file }
}

// Returns the terms to show, and warns of each wording and --ignore that matches nothing. A table
// may be empty, but a poster can't.
fn choose_terms(groups: Groups, list: TermList, options: Options) -> List<Term> {
  counted = terms.count(groups.left.reviews, groups.right.reviews, list)
  for wording in terms.unused_wordings(counted, list) {
    warn("The wording \"{wording}\" matches no review.")
  }

  for ignored in terms.unmatched(counted, options.ignore, list) {
    warn("--ignore \"{ignored}\" matches no term.")
  }

  chosen = terms.select(counted, options.min_reviews, options.ignore, list)
  if chosen.is_empty() and not options.table {
    fail Failure.bad_reviews("there are no terms to draw with --min-reviews {options.min_reviews}")
  }

  chosen
}

// Refuses the run if saving either file could lose what has been read.
fn spare(known: Sources, outputs: Outputs, options: Options) {
  refuse_any_risk("--out", outputs.out, known, options)
  refuse_any_risk(beside_name, outputs.csv_beside, known, options)
}

// `name` is what the message calls the file.
fn refuse_any_risk(name: Str, output: Path?, known: Sources, options: Options) {
  path = output else return
  found = known.risk(path, options.csv) catch e { fail Failure.write_failed("{e}") }
  if found is some(risk) { fail Failure.bad_option("{name} {risk.message}") }
}

fn save_table(chosen: [Term], groups: Groups, outputs: Outputs, options: Options) {
  text = if options.csv {
    report.term_csv(groups, chosen)
  } else {
    report.term_table(groups, chosen)
  }

  write(outputs.out, text)
}

fn save_poster(chosen: [Term], groups: Groups, outputs: Outputs, options: Options) {
  proved require terms.is_most_used_first(chosen)

  page = poster.Page { width: options.width, height: options.height }
  cloud = layout.lay_out(chosen, page.cloud_area(), page.largest_size())
  write(outputs.out, poster.draw(cloud, groups, options.title, page))
  io.print_error(report.summary(cloud, groups))
  (some(out), some(beside)) = (outputs.out, outputs.csv_beside) else return

  // A link from one name to the other may have led nowhere until the poster was saved.
  is_poster = io.is_same_file(beside, out) catch e { fail Failure.write_failed("{e}") }
  if is_poster {
    fail Failure.write_failed("{beside_name} is the poster itself")
  }

  write(beside, report.term_csv(groups, chosen))
}

fn write(path: Path?, output: Str) {
  io.save_or_print(path, add => add(output)) catch e { fail Failure.write_failed("{e}") }
}

fn warn(message: Str) {
  // This escapes any line break, so that the warning is one line.
  io.print_error(system.unquoted_line(message).unquoted())
}

fn run(options: Options) {
  // It saves only to --out and to the CSV beside a poster.
  claim before io.save_or_print(saved, _) {
    identical(saved, options.out?.path())
      or (options.csv and not options.table and csv_beside_poster returned saved)
  }

  outputs = Outputs { out: options.out?.path(), csv_beside: csv_beside_poster(options) }
  list = read_list(options.terms)
  known = Sources { list, list_file: options.terms?.path() }

  // The check before the save has this one in it. It's made here too so that an output that's the
  // list is reported ahead of any fault in the reviews.
  spare(known, outputs, options)

  source = read_reviews(options)
  chosen = choose_terms(source.groups, list, options)
  spare(Sources { ..known, reviews: source }, outputs, options)
  if options.table {
    save_table(chosen, source.groups, outputs, options)
  } else {
    save_poster(chosen, source.groups, outputs, options)
  }
}

fn report_error(exit_code: u8, message: Str) -> u8 {
  io.report(exit_code, "diffcloud: {system.unquoted_line(message)}")
}

pub fn main() -> u8 {
  options = cli.read<Options>("diffcloud") catch e { return cli.report(e) }
  run(options) catch failure {
    return match failure {
      :bad_reviews(message) => report_error(1, message)
      :bad_option(message) | :read_failed(message) => report_error(2, message)
      :write_failed(message) => report_error(3, message)
    }
  }

  0
}
