// What the command says in plain text.
import csv
import unicode
import ./layout { Cloud }
import ./lean { full_lean }
import ./reviews { Groups }
import ./terms { Term }

// A wider term sticks out of its column, so that one run-on word doesn't stretch every row.
const max_column_width = 60

// Returns each row's first cell, and its other cells. The first row has the headings.
fn cells(groups: Groups, terms: [Term]) -> (List<Text>, List<List<Text>>) {
  var labels: List<Text> = ["term"]
  var counts: List<List<Text>> = [["reviews", groups.left.name, groups.right.name, "lean"]]
  for term in terms {
    lean = (F64(term.lean) / F64(full_lean)).to_fixed(3)
    labels.push(term.label)
    counts.push(["{term.reviews()}", "{term.left}", "{term.right}", lean])
  }

  (labels, counts)
}

pub fn term_table(groups: Groups, terms: [Term]) -> Text {
  (labels, counts) = cells(groups, terms)
  var width = 0
  for label in labels {
    label_width = unicode.display_width(label)
    if label_width <= max_column_width { width = max(width, label_width) }
  }

  var text = ""
  for at, row in unicode.format_table(counts, [:right, :right, :right, :right]).lines() {
    text.add("{unicode.pad_end(labels[at], width)}  {row}\n")
  }

  text
}

// Whether the text has the headings of a `term_table`, and then only terms with their numbers.
pub fn is_term_table(text: Str) -> Bool {
  (first, rest) = text.cut('\n')
  headings = first.split(' ').filter(word => not word.is_empty())
  headings is ["term", "reviews", _, _, _, ..]
    and headings.last() == "lean"
    and (rest else "").lines().all(line => {
      row = line.words().list()
      row.size >= 5 and row.last_items(4).all(cell => cell.to_float() is not none)
    })
}

// Has the same cells as `term_table`.
pub fn term_csv(groups: Groups, terms: [Term]) -> Text {
  (labels, counts) = cells(groups, terms)
  var text = ""
  for at, row in counts {
    text.add("{csv_cell(labels[at])},{row.map(cell => csv_cell(cell)).join(",")}\n")
  }

  text
}

// A csv.Writer would also quote a cell that starts with a byte order mark.
fn csv_cell(cell: Str) -> Text {
  if not cell.bytes.any(byte => byte is ',' | '"' | '\n' | '\r') { return cell }
  "\"{cell.replace("\"", "\"\"")}\""
}

// Whether the text has the headings of a `term_csv`, and then only terms with their numbers.
pub fn is_term_csv(text: Str) -> Bool {
  if not text.starts_with("term,reviews,") { return false }
  rows = csv.rows(text, ',') catch _ { return false }
  rows is [[_, _, _, _, "lean"], ..]
    and rows[1..].all(row => row.size == 5 and row[1..].all(cell => cell.to_float() is not none))
}

// Says how many terms were drawn, and names every one that wasn't.
pub fn summary(cloud: Cloud, groups: Groups) -> Text {
  unplaced = cloud.unplaced()
  total = cloud.placements.size
  drew = "Drew {(total - unplaced.size).with_commas()} of {total.with_noun("term", "terms")}."
  if unplaced.is_empty() { return drew }
  "{drew} These didn't fit:\n{term_table(groups, unplaced).trim_end()}"
}
