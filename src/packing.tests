const small = Area { half_width: 40, half_height: 15, max_drift: 12 }

fn places(shapes: [Shape]) -> List<(Int, Int)?> {
  pack(shapes, small).map(found => found.map(spot => (spot.x, spot.top)))
}

test "shapes stack outward from the middle height until the column is full" {
  shape = Shape { x: 0, half_width: 5, height: 10 }
  expect places([shape; 4]) == [some((0, -5)), some((0, -15)), some((0, 5)), none]
}

test "a shape moves aside when its column is full, but not over the center line" {
  wall = Shape { x: 24, half_width: 16, height: 30 }
  expect places([wall, Shape { x: 12, half_width: 4, height: 10 }])[1] == (4, -5)
  expect places([wall, Shape { x: 9, half_width: 5, height: 10 }])[1] == none
}

test "a shape that's too large is left out, and the rest are still placed" {
  large = each(Shape { x: 0, half_width: 41, height: 2 }, Shape { x: 0, half_width: 2, height: 31 })
  expect places([large, Shape { x: -9, half_width: 2, height: 2 }]) == [none, some((-9, -1))]
}

type Across = Int where -45 <= it <= 45
type Length = Int where 1 <= it <= 14

fn pixels(spot: Spot) -> List<(Int, Int)> {
  var covered = List<(Int, Int)>()
  for x in spot.left()..spot.right() {
    for y in spot.top..spot.bottom() { covered.push((x, y)) }
  }

  covered
}

// Whether a shape may be moved to `x`: it keeps its side, and no more of it is across the line.
fn may_move(shape: Shape, x: Int) -> Bool {
  x.sign() == shape.x.sign()
    and max(shape.half_width - x.abs(), 0) <= max(shape.half_width - shape.x.abs(), 0)
    and x.abs() + shape.half_width <= small.half_width
}

// The claims cover only a shape's own column, so this tries by brute force to place what was left
// out in the columns beside it too.
test "no pixel is used twice, and what's left out had no room in or beside its column" (
  drawn: [(Across, Length, Length)],
) {
  shapes = drawn.map(((x, half_width, height)) => Shape { x, half_width, height })
  var used = Set<(Int, Int)>()
  for at, found in pack(shapes, small) {
    if found is some(spot) {
      for pixel in pixels(spot) { expect used.add(pixel) }
      continue
    }

    Shape { x: home, half_width, height } = shapes[at]
    for x in home - small.max_drift..=home + small.max_drift by 4 {
      if not may_move(shapes[at], x) { continue }
      for top in -small.half_height..=small.half_height - height {
        expect pixels(Spot { x, half_width, top, height }).any(pixel => used.has(pixel))
      }
    }
  }
}
