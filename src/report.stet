// What the command says in plain text.
import unicode
import ./layout { Cloud }
import ./lean { full_lean }
import ./reviews { Groups }
import ./terms { Term }

// A wider term sticks out of its column, so that one run-on word doesn't stretch every row.
const max_column_width = 60

pub fn term_table(groups: Groups, terms: [Term]) -> Text {
  var labels: List<Text> = ["term"]
  var counts: List<List<Text>> = [["reviews", groups.left.name, groups.right.name, "lean"]]
  for term in terms {
    lean = (F64(term.lean) / F64(full_lean)).to_fixed(3)
    labels.push(term.label)
    counts.push(["{term.reviews()}", "{term.left}", "{term.right}", lean])
  }

  var width = 0
  for label in labels {
    label_width = unicode.display_width(label)
    if label_width <= max_column_width { width = max(width, label_width) }
  }

  var text = ""
  for at, row in unicode.format_table(counts, [:right, :right, :right, :right]).lines() {
    text.add("{unicode.pad_end(labels[at], width)}  {row}\n")
  }

  text
}

// Whether the text starts with the headings of a `term_table`.
pub fn is_term_table(text: Str) -> Bool {
  headings = text.cut('\n').0.split(' ').filter(word => not word.is_empty())
  headings is ["term", "reviews", _, _, _, ..] and headings.last() == "lean"
}

// Says how many terms were drawn, and names every one that wasn't.
pub fn summary(cloud: Cloud, groups: Groups) -> Text {
  unplaced = cloud.unplaced()
  total = cloud.placements.size
  drew = "Drew {(total - unplaced.size).with_commas()} of {total.with_noun("term", "terms")}."
  if unplaced.is_empty() { return drew }
  "{drew} These didn't fit:\n{term_table(groups, unplaced).trim_end()}"
}
