// Which words make a phrase. model.tests compares these rules with a model.
import ./counting { counted }
import ./terms { count }

test "a phrase absorbs its words, but only where it occurs" {
  expect counted(["A slow burn.", "Slow burn, slow burn!"], ["The slow burn is slow."])
    == "slow burn 2:1, slow 0:1"
}

test "one review can't make a phrase" {
  expect counted(["Red barn. Red barn. Red barn."], ["."]) == "barn 1:0, red 1:0"
}

test "words that are usually apart aren't a phrase" {
  expect counted(["Great book", "Great book"], ["A book", "A book", "Great", "Great"])
    == "book 2:2, great 2:2"
}

test "a phrase doesn't cross punctuation or a filler word" {
  review = each("Warm, funny", "Warm but funny", "Warm\nfunny")
  expect counted([review, review], [review]) == "funny 2:1, warm 2:1"
}

test "small words can be part of a phrase" {
  expect counted(["It's a waste of time.", "Too long, I gave up"], ["What a waste of time"])
    == "waste of time 1:1, gave 1:0, long 1:0"
  expect counted(["Too long, I gave up"], ["Far, far too long; gave up."])
    == "gave up 1:1, too long 1:1, far 0:1"
  expect counted(["Five stars", "Five stars. Three!"], ["Nothing happens", "Nothing happened"])
    == "five stars 2:0, nothing happens 0:2"
}

test "a phrase's variants are folded, with or without a hyphen" {
  expect counted(["Plot twists", "The plot twist"], ["Plot twists"]) == "plot twists 2:1"
  expect counted(["Well-written", "Well written"], ["It's well written"]) == "well written 2:1"
}

test "of two phrases that overlap, the longer wins, and then the more used" {
  expect counted(["Small town life"], ["Small town life"]) == "small town life 1:1"
  expect counted(["Dark plot-twist", "Dark-plot", "Plot twist"], ["Dark plot twist"])
    == "dark plot twist 1:1, dark-plot 1:0, plot twist 1:0"
  expect counted(["Plot-twist", "Dark-plot", "Plot twist"], ["Dark plot twist"])
    == "plot twist 2:1, dark 0:1, dark-plot 1:0"
}

test "a phrase has four words at most, and the earlier of two equals wins" {
  found = count(["Slow dark plot burn up"], ["Slow dark plot burn up"])
  expect found.map(term => term.label) == ["slow dark plot burn"]
}
