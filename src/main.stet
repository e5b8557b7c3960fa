// The command. It does all the reading and writing, and the other modules only compute.
import cli
import csv
import file_details
import io
import system
import unicode
import ./layout
import ./poster
import ./report
import ./reviews
import ./term_list { TermList }
import ./terms
import ./words

// The program changes no file but by a save, and only once that file is known to be neither the
// reviews nor the list of terms.
claim never uses files except [files.read, io.save_or_print]
claim never uses files except [files.read, run]
claim before io.save_or_print(saved, _) { overwrite_risk(path: saved) returned none }
claim before io.save_or_print(saved, _) { is_the_list(path: saved) returned false }

// What a message calls the CSV that's saved with a poster.
const beside_name = "the .csv file beside --out"

const stream_names: List<Text> = [
  "/dev/stdout", "/dev/fd/1", "/proc/self/fd/1", "/dev/stderr", "/dev/fd/2", "/proc/self/fd/2",
]

type Positive = Int where it >= 1, "has to be at least 1"

// Draws a word cloud of what two groups of readers said, from a CSV file of their reviews.
data Options {
  file: cli.File?,                    // the reviews (standard input if it's left out)
  out: cli.File?,                     // where to save the result (standard output if it's left out)
  title: Text = "What readers said",  // the poster's heading
  width: poster.Width = 1600,         // the poster's width in pixels
  height: poster.Height = 1100,       // the poster's height in pixels
  table: Bool,                        // list the terms and their counts in place of the poster
  csv: Bool,                          // write the table as CSV, or save that beside the poster
  left: Text?,                        // the group to put on the left
  right: Text?,                       // the group to put on the right
  group_column: Text = "group",       // the column that has each review's group
  review_column: Text = "review",     // the column that has each review's text
  min_reviews: Positive = 2,          // leave out terms that fewer reviews use
  ignore: List<Text>,                 // leave out this term and its variants
  terms: cli.File?,                   // a list of terms, one to a line, with | between wordings
}

Options is cli.Cli {
  file as "FILE",
  out as "-o --out",
  ignore as "--ignore TERM",
  terms as "--terms FILE",
  left as "--left GROUP",
  right as "--right GROUP",
  group_column as "--group-column NAME",
  review_column as "--review-column NAME"
}

fn Options.selection(self) -> reviews.Selection {
  reviews.Selection {
    group_column: @group_column,
    review_column: @review_column,
    left: @left,
    right: @right,
  }
}

// The ways that a run can fail. Each one holds the message for the user.
type Failure = bad_reviews(Text) | bad_option(Text) | read_failed(Text) | write_failed(Text)

// `source` is the file that the bytes came from, even if that was by way of standard input.
data Input { bytes: List<u8>, source: io.Stat? }

fn read_input(file: cli.File?) -> Input {
  if file is some(named) {
    return Input { bytes: io.reader(named.path()).read_all(), source: io.stat(named.path()) }
  }

  redirected = io.open_stdin() else return Input { bytes: io.read_stdin(), source: none }
  Input { bytes: redirected.read_all(), source: redirected.stat() }
}

// Returns where the CSV is saved beside the poster, or none if the run doesn't save both.
fn csv_beside_poster(options: Options) -> Path? {
  claim if succeeds { (result is not none) == (options.csv and not options.table) }

  if not options.csv or options.table { return none }
  out = options.out else fail Failure.bad_option("a poster with --csv needs an --out")
  if out.text().lower_ascii().ends_with(".csv") {
    fail Failure.bad_option("a poster with --csv needs an --out that doesn't end in .csv")
  }

  beside = out.setting().with_extension("csv")
    else fail Failure.write_failed("--out isn't the name of a file")
  path: Path = "{beside}"
  path
}

fn is_same_file(first: Path?, second: Path?) -> Bool {
  (some(one), some(other)) = (first, second) else return false
  io.is_same_file(one, other) catch e { fail Failure.write_failed("{e}") }
}

fn is_the_list(path: Path?, options: Options) -> Bool { is_same_file(path, options.terms?.path()) }

fn read_list(file: cli.File?) -> TermList {
  named = file else return TermList()
  bytes = io.reader(named.path()).read_all() catch e { fail Failure.read_failed("{e}") }
  text = bytes.utf8() else fail Failure.bad_option("the list of terms isn't UTF-8 text")
  term_list.parse(text) catch problem {
    fail Failure.bad_option("the list of terms, {problem.message()}")
  }
}

fn parse_groups(input: Input, options: Options) -> reviews.Groups {
  text = input.bytes.utf8() else fail Failure.bad_reviews("the reviews aren't UTF-8 text")
  reviews.parse(text, options.selection()) catch e {
    fail Failure.bad_reviews(match e {
      reviews.Problem(problem) => problem.message()
      csv.ParseError(error) => "{error}"
    })
  }
}

// What a run has read, and so mustn't lose.
data Sources { reviews_file: io.Stat?, groups: read reviews.Groups, list: read TermList }

// Whether the text is an earlier output that the run may replace. That can be given as the list, or
// as the reviews by naming its columns, so one with a wording or with both groups doesn't count.
fn is_replaceable(text: Str, options: Options, sources: Sources) -> Bool {
  is_output = poster.is_poster(text)
    or report.is_term_table(text)
    or (options.csv and report.is_term_csv(text))
  if not is_output { return false }
  if words.lines(text).any(line => sources.list.wordings.has(unicode.trim(line))) { return false }
  both = reviews.Selection {
    ..options.selection(),
    left: sources.groups.left.name,
    right: sources.groups.right.name,
  }

  _ = reviews.parse(text, both) catch _ { return true }
  false
}

// A save adds to standard output or error, even if the shell has redirected that to a file.
fn is_standard_stream(path: Path) -> Bool {
  if stream_names.has(path.display()) { return true }
  target = file_details.link_target(path) catch io.Error { reason: :invalid, .. } { return false }
  stream_names.has(target.utf8_lossy())
}

// Says why saving to this file could lose the reviews or the list, or returns none if it's safe.
fn overwrite_risk(path: Path?, options: Options, sources: Sources) -> Text? {
  out = try path
  existing = try io.stat(out)
  if sources.reviews_file is some(source) {
    if existing.is_same_file(source) { return "is the file of reviews" }
    if source.kind == :file and is_standard_stream(out) { return none }
  }

  // Any file may be the original of what was read, which a pipe or a copy may have converted.
  if existing.kind != :file { return none }
  text = io.read(out).utf8_lossy()
  if text.is_empty() or is_replaceable(text, options, sources) { return none }
  "may hold your reviews or your list, so remove the file or choose another name"
}

// `name` is what the message calls the file.
fn spare_sources(name: Str, path: Path?, options: Options, sources: Sources) {
  risk = overwrite_risk(path, options, sources) catch e { fail Failure.write_failed("{e}") }
  if risk is some(reason) { fail Failure.bad_option("{name} {reason}") }
}

fn write(path: Path?, output: Str) {
  io.save_or_print(path, add => add(output)) catch e { fail Failure.write_failed("{e}") }
}

fn warn(message: Str) {
  // This escapes any line break, so that the warning is one line.
  io.print_error(system.unquoted_line(message).unquoted())
}

fn run(options: Options) {
  // It saves only to --out and to the CSV beside a poster.
  claim before io.save_or_print(saved, _) {
    identical(saved, options.out?.path())
      or (options.csv and not options.table and csv_beside_poster returned saved)
  }

  out = options.out?.path()
  beside = csv_beside_poster(options)
  list = read_list(options.terms)
  if is_the_list(out, options) { fail Failure.bad_option("--out is the list of terms") }
  if is_the_list(beside, options) {
    fail Failure.bad_option("{beside_name} is the list of terms")
  }

  input = read_input(options.file) catch e { fail Failure.read_failed("{e}") }
  groups = parse_groups(input, options)
  if groups.skipped > 0 {
    io.print_error("Skipped {groups.skipped.with_noun("row", "rows")}: blank, or in neither group.")
  }

  counted = terms.count(groups.left.reviews, groups.right.reviews, list)
  for wording in terms.unused_wordings(counted, list) {
    warn("The wording \"{wording}\" matches no review.")
  }

  for ignored in terms.unmatched(counted, options.ignore, list) {
    warn("--ignore \"{ignored}\" matches no term.")
  }

  used = terms.select(counted, options.min_reviews, options.ignore, list)
  sources = Sources { reviews_file: input.source, groups, list }
  if options.table {
    text = if options.csv { report.term_csv(groups, used) } else { report.term_table(groups, used) }
    spare_sources("--out", out, options, sources)
    return write(out, text)
  }

  if used.is_empty() {
    fail Failure.bad_reviews("there are no terms to draw with --min-reviews {options.min_reviews}")
  }

  spare_sources("--out", out, options, sources)
  spare_sources(beside_name, beside, options, sources)
  page = poster.Page { width: options.width, height: options.height }
  cloud = layout.lay_out(used, page.cloud_area(), page.largest_size())
  write(out, poster.draw(cloud, groups, options.title, page))
  io.print_error(report.summary(cloud, groups))
  if beside is none { return }

  // A link from one name to the other may have led nowhere until the poster was saved.
  if is_same_file(beside, out) {
    fail Failure.write_failed("{beside_name} is the poster itself")
  }

  write(beside, report.term_csv(groups, used))
}

fn report_error(exit_code: u8, message: Str) -> u8 {
  io.report(exit_code, "diffcloud: {system.unquoted_line(message)}")
}

fn main() -> u8 {
  options = cli.read<Options>("diffcloud") catch e { return cli.report(e) }
  run(options) catch failure {
    return match failure {
      :bad_reviews(message) => report_error(1, message)
      :bad_option(message) | :read_failed(message) => report_error(2, message)
      :write_failed(message) => report_error(3, message)
    }
  }

  0
}
