// What the command says in plain text.
import unicode
import ./lean { full_lean }
import ./reviews { Groups }
import ./terms { Term }

pub fn term_table(groups: Groups, terms: [Term]) -> Text {
  var rows: List<List<Text>> = [["term", "reviews", groups.left.name, groups.right.name, "lean"]]
  for term in terms {
    lean = (F64(term.lean) / F64(full_lean)).to_fixed(3)
    rows.push([term.label, "{term.reviews()}", "{term.left}", "{term.right}", lean])
  }

  unicode.format_table(rows, [:left, :right, :right, :right, :right])
}
