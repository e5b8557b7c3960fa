// Helpers for the tests that count terms without running the command.
import ./term_list { TermList }
import ./terms { count, select }

pub fn list_of(text: Str) -> TermList {
  term_list.parse(text) catch problem { panic("{problem.message()}") }
}

// Returns each term with its left and right counts.
pub fn counted(left: [Text], right: [Text]) -> Text {
  count(left, right).map(term => "{term.label} {term.left}:{term.right}").join(", ")
}

// Returns each term with its counts, for a list of terms.
pub fn listed(list: Str, left: [Text], right: [Text], ignored: [Text] = []) -> Text {
  parsed = list_of(list)
  select(count(left, right, parsed), 1, ignored, parsed)
    .map(term => "{term.label} {term.left}:{term.right}")
    .join(", ")
}
