// Counts how many reviews use each of some keys.

pub type Tally { pub readonly reviews: Int = 0, pub readonly counts: Map<Text, Int> = Map() }
  // Nothing is used by more reviews than there are.
  claim @reviews >= 0 and every _, count in @counts { 1 <= count <= @reviews }

pub fn Tally.new() -> Tally {
  claim result.reviews == 0 and every key: Text { result.count(key) == 0 }

  Tally {}
}

pub fn Tally.count(self, key: Str) -> Int {
  claim 0 <= result <= @reviews

  @counts.get(key) else 0
}

// `used` has a key for each occurrence in one review.
pub fn Tally.add_review(edit self, used: [Text]) {
  // A review counts once for a key, however often it repeats it.
  claim every key: Text {
    @count(key) == (old self).count(key) + if used.has(key) { 1 } else { 0 }
  }

  claim @reviews == old @reviews + 1

  @reviews += 1
  for key in Set.of(used) { @counts.increment(key) }
}

test "a review that repeats a key counts once" {
  var tally = Tally()
  tally.add_review(["dull", "slow", "dull"])
  tally.add_review(["dull"])
  tally.add_review([])
  expect (tally.count("dull"), tally.count("slow"), tally.count("warm")) == (2, 1, 0)
  expect tally.reviews == 3
}
