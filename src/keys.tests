fn key_of(text: Str) -> Text { of_term(words.split(text)) }

test "a key has a part for each word, with or without hyphens" {
  key = key_of(each("dark plot twists", "dark plot-twist", "Dark-plot-twist"))
  expect key == "dark plot twist" and part_count(key) == 3 and length(key) == 3
}

test "every way of negating a term has one key, which is as long as the term" {
  key = key_of(each("not warm", "wasn't very warm", "not-warm"))
  expect key == negated(key_of("warm")) and part_count(key) == 2 and length(key) == 1
}

test "a word that only begins like \"not\" doesn't make a key negated" {
  expect without_negation(key_of(each("Notting Hill", "notable plot", "noted"))) is none
}

test "a key that's built a word at a time is the key of those words" {
  is_negated = each(false, true)
  var key = begin(is_negated)
  for word in words.split("dark plot-twists") { add_word(edit key, word) }
  expect key == key_of("{if is_negated { "never" } else { "" }} dark plot twist")
}

test "a longer key has more parts, and not just more letters" {
  sorted: List<Text> = [
    "dark", "dark plot", "darker", "plot", "plot'll end", "plotter", "slow burn",
  ]
  expect ["a", "dar", "dark", "dark plot", "plot", "slow", "warm"].filter(
    key => has_longer(sorted, key)
  ) == ["dark", "slow"]
}
