// What the command says in plain text.
import unicode
import ./reviews { Groups }
import ./terms { Term }

pub fn term_table(groups: Groups, terms: [Term]) -> Text {
  var rows: List<List<Text>> = [["term", "reviews", groups.left.name, groups.right.name]]
  for term in terms {
    rows.push([term.label, "{term.reviews()}", "{term.left}", "{term.right}"])
  }

  unicode.format_table(rows, [:left, :right, :right, :right])
}
