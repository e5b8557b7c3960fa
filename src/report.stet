// What the command says in plain text.
import unicode
import ./layout { Cloud }
import ./lean { full_lean }
import ./reviews { Groups }
import ./terms { Term }

pub fn term_table(groups: Groups, terms: [Term]) -> Text {
  var rows: List<List<Text>> = [["term", "reviews", groups.left.name, groups.right.name, "lean"]]
  for term in terms {
    lean = (F64(term.lean) / F64(full_lean)).to_fixed(3)
    rows.push([term.label, "{term.reviews()}", "{term.left}", "{term.right}", lean])
  }

  unicode.format_table(rows, [:left, :right, :right, :right, :right])
}

// Whether the text starts with the headings of a `term_table`.
pub fn is_term_table(text: Str) -> Bool {
  headings = text.cut('\n').0.split(' ').filter(word => not word.is_empty())
  headings is ["term", "reviews", ..] and headings.last() == "lean"
}

// Says how many terms were drawn, and names every one that wasn't.
pub fn summary(cloud: Cloud, groups: Groups) -> Text {
  unplaced = cloud.unplaced()
  total = cloud.placements.size
  drew = "Drew {(total - unplaced.size).with_commas()} of {total.with_noun("term", "terms")}."
  if unplaced.is_empty() { return drew }
  "{drew} These didn't fit:\n{term_table(groups, unplaced).trim_end()}"
}
