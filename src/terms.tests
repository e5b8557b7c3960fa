// Returns each term with its left and right counts.
fn counted(left: [Text], right: [Text]) -> Text {
  count(left, right).map(term => "{term.label} {term.left}:{term.right}").join(", ")
}

test "a review counts once per term" {
  expect counted(["Dull, dull, DULL.", "The plot is dull"], ["What a plot!"])
    == "dull 2:0, plot 1:1"
}

test "reviews that are all filler have no terms" {
  expect counted(["It was."], ["So is this, 100%"]) == ""
}

test "variants are one term, under the spelling that the most reviews use" {
  expect counted(["Bored, bored, bored.", "Boring!"], ["Boring. It bores me"]) == "boring 2:1"
  expect counted(["The stories"], ["The story"]) == "story 1:1"
}
