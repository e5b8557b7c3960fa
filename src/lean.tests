fn lean_of(left: (Size, Size), right: (Size, Size)) -> Int {
  of_shares(Share { used: left.0, reviews: left.1 }, Share { used: right.0, reviews: right.1 })
}

test "shares decide the side, and counts don't" {
  expect lean_of((4, 10), (8, 100)) < 0
  expect lean_of((1, 10), (10, 100)) == 0
  expect lean_of((500_000, 1_000_000), (500_001, 1_000_000)) == 1
}

test "the same ratio leans further as the counts grow" {
  expect [1, 2, 10, 50].map(used => lean_of((0, 50), (used, 50))) == [200, 334, 715, 926]
}

test "one review in a tiny group doesn't outweigh a large group" {
  expect lean_of((1, 5), (20, 500)) == -249
  expect lean_of((0, 2), (3, 500)) == 6
}

test "swapping the groups mirrors the lean" (left: Share, right: Share) {
  expect of_shares(left, right) == -of_shares(right, left)
}

expect (of_ratio(1, 3), of_ratio(3, 1), of_ratio(7, 7)) == (500, -500, 0)
