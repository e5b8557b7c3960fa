// Measures which group favors a term, and by how much.

// A lean is negative toward the left group, and positive toward the right. The full lean is what a
// term would approach if one group never used it and the other did countless times.
pub const full_lean = 1000
pub type Lean = Int where -full_lean <= it <= full_lean

// How many of a group's reviews use a term.
pub data Share { used: Size, reviews: Size } where used <= reviews and reviews > 0

// The lean is (r - l) / (r + l), where l and r are the two groups' shares. To temper it, each share
// is first raised by the weight of one review from each group. Raising both by the same amount
// can't change which is larger. Adding one review to each count could, if the groups differ in
// size.
pub fn of_shares(left: Share, right: Share) -> Lean {
  // It points to the group with the larger share, and is 0 only for equal shares.
  claim (result > 0) == (right.used * left.reviews > left.used * right.reviews)
  claim (result < 0) == (right.used * left.reviews < left.used * right.reviews)

  // Whatever the groups' sizes, a term that n reviews use leans by n / (n + 2) at most, rounded up.
  claim (result.abs() - 1) * (left.used + right.used + 2) < full_lean * (left.used + right.used)

  // The shares are scaled by the product of the groups' sizes, to make them whole numbers.
  tempering = i128(left.reviews) + right.reviews
  left_share = i128(left.used) * right.reviews + tempering
  right_share = i128(right.used) * left.reviews + tempering
  lean = of_ratio(left_share, right_share)

  spec used = left.used + right.used
  spec difference = (right_share - left_share).abs()

  // Each review adds at most `tempering` to the difference, and the sum has two more of those.
  prove difference <= used * tempering

  // So the difference is at most used / (used + 2) of the sum.
  prove difference * (used + 2) <= used * (left_share + right_share)
  proof stays_below(lean.abs() - 1, difference, left_share + right_share, used)
  lean
}

proof fn stays_below(strength: Int, difference: Int, total: Int, used: Int) {
  require used >= 0 and total > 0
  require strength * total < full_lean * difference and difference * (used + 2) <= used * total

  claim strength * (used + 2) < full_lean * used
}

// Returns the lean of a term whose tempered shares are in this ratio. It's rounded away from 0, so
// that the slightest difference still picks a side.
pub fn of_ratio(left: i128, right: i128) -> Lean {
  require left > 0 and right > 0
  claim (result.abs() - 1) * (left + right) < full_lean * (right - left).abs()

  total = left + right
  difference = max(left, right) - min(left, right)
  strength = Int((full_lean * difference + total - 1) / total)
  if right > left { strength } else { -strength }
}
