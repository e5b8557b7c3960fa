// What a run has read, and the one rule that keeps it safe: a save replaces neither the list nor
// the reviews, nor any file that may be their original.
import file_details
import io
import unicode
import ./poster
import ./report
import ./reviews { Groups, Selection }
import ./term_list { TermList }
import ./words

const stream_names: List<Text> = [
  "/dev/stdout", "/dev/fd/1", "/proc/self/fd/1", "/dev/stderr", "/dev/fd/2", "/proc/self/fd/2",
]

// `file` is where the reviews came from, even if that was by way of standard input.
pub data ReviewSource { groups: Groups, selection: Selection, file: io.Stat? }

pub data Sources {
  list: read TermList,
  list_file: Path?,
  reviews: read ReviewSource? = none,  // This is none until the reviews have been read.
}

// Why a file mustn't be replaced. A message follows the file's name.
pub table Risk | message: Str {
  list         | "is the list of terms"
  reviews      | "is the file of reviews"
  original     | "may hold your reviews or your list, so remove the file or choose another name"
}

// Says why saving to this file could lose what has been read so far, or returns none if it's safe.
// An earlier CSV of counts may only be replaced by a run that `writes_csv`.
pub fn Sources.risk(self, path: Path, writes_csv: Bool) -> Risk? {
  // No file passes until it has been compared with the list.
  claim if succeeds and result is none { Sources.is_list_file(_, path) returned false }

  if @is_list_file(path) { return :list }
  source = try @reviews
  existing = try io.stat(path)
  if source.file is some(file) {
    if existing.is_same_file(file) { return :reviews }
    if file.kind == :file and is_standard_stream(path) { return none }
  }

  // Any file may be the original of what was read, which a pipe or a copy may have converted.
  if existing.kind != :file { return none }
  text = io.read(path).utf8_lossy()
  if text.is_empty() { return none }
  if not is_earlier_output(text, writes_csv) { return :original }

  // Even an earlier output can be given as the list, or as the reviews by naming its columns.
  if has_a_wording(text, @list) or has_both_groups(text, source) { :original } else { none }
}

fn Sources.is_list_file(self, path: Path) -> Bool {
  @list_file is some(file) and io.is_same_file(path, file)
}

// A save adds to standard output or error, even if the shell has redirected that to a file.
fn is_standard_stream(path: Path) -> Bool {
  if stream_names.has(path.display()) { return true }
  target = file_details.link_target(path) catch io.Error { reason: :invalid, .. } { return false }
  stream_names.has(target.utf8_lossy())
}

fn is_earlier_output(text: Str, writes_csv: Bool) -> Bool {
  poster.is_poster(text) or report.is_term_table(text) or (writes_csv and report.is_term_csv(text))
}

fn has_a_wording(text: Str, list: TermList) -> Bool {
  words.lines(text).any(line => list.wordings.has(unicode.trim(line)))
}

// Whether the text can be read as reviews of the same two groups, from the same columns.
fn has_both_groups(text: Str, source: ReviewSource) -> Bool {
  Groups { left, right, .. } = source.groups
  both = Selection { ..source.selection, left: left.name, right: right.name }
  _ = reviews.parse(text, both) catch _ { return false }
  true
}
