// Packs boxes without overlap, each near where it belongs along the horizontal axis. The origin is
// the middle of the area, so the center line is x = 0, and y grows downward.

// A box is tried at every this many pixels to the side.
const drift_step = 4

// Position along the axis means something and height doesn't, so a move sideways costs more.
const drift_cost = 2

pub data Area {
  half_width: Size,
  half_height: Size,
  max_drift: Size,  // How far a box may be moved along the axis.
}

// A box that has yet to be placed. `x` is where its middle belongs.
pub data Shape { x: Int, half_width: Size, height: Size } where half_width > 0

pub data Spot { x: Int, half_width: Size, top: Int, height: Size }

pub fn Spot.left(self) -> Int { @x - @half_width }
pub fn Spot.right(self) -> Int { @x + @half_width }
pub fn Spot.bottom(self) -> Int { @top + @height }

pub spec fn are_apart(a: Spot, b: Spot) -> Bool {
  (a.x - b.x).abs() >= a.half_width + b.half_width
    or a.top + a.height <= b.top
    or b.top + b.height <= a.top
}

pub spec fn is_inside(spot: Spot, area: Area) -> Bool {
  spot.x.abs() + spot.half_width <= area.half_width
    and -area.half_height <= spot.top
    and spot.top + spot.height <= area.half_height
}

// The spot is the shape's size and near its place. Its middle is on the same side of the center
// line, or still on the line, and no more of it is across the line than was to begin with.
pub spec fn is_faithful(spot: Spot, shape: Shape, area: Area) -> Bool {
  spot.half_width == shape.half_width
    and spot.height == shape.height
    and (spot.x - shape.x).abs() <= area.max_drift
    and (spot.x > 0) == (shape.x > 0)
    and (spot.x < 0) == (shape.x < 0)
    and max(spot.half_width - spot.x.abs(), 0) <= max(shape.half_width - shape.x.abs(), 0)
}

// At every height where the shape would be inside the area, one of the `earlier` spots is in its
// way.
pub spec fn has_no_room(shape: Shape, earlier: [Spot?], area: Area) -> Bool {
  shape.x.abs() + shape.half_width > area.half_width
    or every top in -area.half_height..=area.half_height - shape.height {
      any spot in earlier {
        spot is some(other) and is_in_way(other, shape, shape.x, top)
      }
    }
}

spec fn is_in_way(other: Spot, shape: Shape, x: Int, top: Int) -> Bool {
  (other.x - x).abs() < other.half_width + shape.half_width
    and other.top < top + shape.height
    and top < other.top + other.height
}

spec fn is_column_full(shape: Shape, x: Int, taken: [Spot], area: Area) -> Bool {
  every top in -area.half_height..=area.half_height - shape.height {
    any other in taken { is_in_way(other, shape, x, top) }
  }
}

spec fn is_misfit(shape: Shape, taken: [Spot], area: Area) -> Bool {
  shape.x.abs() + shape.half_width > area.half_width or is_column_full(shape, shape.x, taken, area)
}

// Places the shapes in order, and returns a spot for each, or none if it didn't fit.
pub fn pack(shapes: [Shape], area: Area) -> List<Spot?> {
  claim result.size == shapes.size
  claim every i in 0..result.size {
    if result[i] is some(spot) { is_inside(spot, area) and is_faithful(spot, shapes[i], area) }
  }

  claim every i in 0..result.size {
    every j in 0..i {
      if result[i] is some(spot) and result[j] is some(other) { are_apart(spot, other) }
    }
  }

  // A shape is left out only if those before it have left no room where it belongs.
  claim every i in 0..result.size {
    if result[i] is none { has_no_room(shapes[i], result[..i], area) }
  }

  // So the first is placed, if the area can hold it.
  claim if shapes.first() is some(first)
      and first.x.abs() + first.half_width <= area.half_width
      and first.height <= 2 * area.half_height {
    result[0] is not none
  }

  var spots = List<Spot?>(), taken = List<Spot>()
  var misfits = List<Shape>()
  for shape in shapes {
    invariant every earlier in spots {
      if earlier is some(spot) { taken.has(spot) }
    }

    invariant every spot in taken { spots.has(some(spot)) }
    invariant every misfit in misfits { is_misfit(misfit, taken, area) }

    // The area only fills up, so there's no use in searching again for as much room or more.
    if misfits.any(misfit => needs_as_much_room(shape, misfit)) {
      spots.push(none)
      continue
    }

    found = best_spot(shape, taken, area)
    if found is some(spot) { taken.push(spot) } else { misfits.push(shape) }
    spots.push(found)
  }

  spots
}

fn needs_as_much_room(shape: Shape, other: Shape) -> Bool {
  shape.x == other.x and shape.half_width >= other.half_width and shape.height >= other.height
}

fn best_spot(shape: Shape, taken: [Spot], area: Area) -> Spot? {
  claim if result is some(spot) {
    is_inside(spot, area)
      and is_faithful(spot, shape, area)
      and every other in taken { are_apart(spot, other) }
  }

  claim if result is none { is_misfit(shape, taken, area) }

  var best: Spot? = none
  for drift in 0..=area.max_drift by drift_step {
    if best is some(spot) and cost(spot, shape) <= (drift * drift_cost).pow(2) { break }
    for tried, x in [shape.x + drift, shape.x - drift] {
      invariant (drift == 0 and tried == 0) or best is not none or is_misfit(shape, taken, area)

      if not keeps_side(shape, x) or x.abs() + shape.half_width > area.half_width { continue }
      found = spot_in_column(shape, x, taken, area) else continue
      if best is some(spot) and cost(spot, shape) <= cost(found, shape) { continue }
      best = found
    }
  }

  best
}

// A shape may move toward the center line only while it's wholly clear of it.
fn keeps_side(shape: Shape, x: Int) -> Bool {
  if shape.x > 0 { return x >= min(shape.x, shape.half_width) }
  if shape.x < 0 { return x <= max(shape.x, -shape.half_width) }
  x == 0
}

// Squaring makes terms with the same lean gather in a clump, and not in a column.
fn cost(spot: Spot, shape: Shape) -> Int {
  ((spot.x - shape.x) * drift_cost).pow(2) + (spot.top + spot.height / 2).pow(2)
}

// Returns the free spot at `x` that's nearest to the area's middle height.
fn spot_in_column(shape: Shape, x: Int, taken: [Spot], area: Area) -> Spot? {
  claim if result is some(spot) {
    spot == Spot { x, half_width: shape.half_width, top: spot.top, height: shape.height }
      and -area.half_height <= spot.top <= area.half_height - spot.height
      and every other in taken { are_apart(spot, other) }
  }

  claim if result is none { is_column_full(shape, x, taken, area) }

  start = Spot { x, half_width: shape.half_width, top: -(shape.height / 2), height: shape.height }
  column = taken.filter(other => other.left() < start.right() and start.left() < other.right())
  above = slide(start, :up, column, area)
  below = slide(start, :down, column, area)
  if above is some(high) and below is some(low) and cost(low, shape) < cost(high, shape) {
    return low
  }

  above else below
}

type Direction = up | down

spec fn is_toward(direction: Direction, from: Int, to: Int) -> Bool {
  if direction == :up { to <= from } else { to >= from }
}

spec fn is_level_with_any(column: [Spot], top: Int, height: Int) -> Bool {
  any other in column { other.top < top + height and top < other.top + other.height }
}

// Moves the spot past whatever is in its way, until it's free or leaves the area.
fn slide(start: Spot, direction: Direction, column: [Spot], area: Area) -> Spot? {
  claim if result is some(spot) {
    spot == Spot { ..start, top: spot.top }
      and -area.half_height <= spot.top <= area.half_height - spot.height
      and every other in column { are_apart(spot, other) }
  }

  // It passes over no height that's free.
  claim if result is none and -area.half_height <= start.top <= area.half_height - start.height {
    every top in -area.half_height..=area.half_height - start.height {
      if is_toward(direction, start.top, top) { is_level_with_any(column, top, start.height) }
    }
  }

  var spot = start
  while -area.half_height <= spot.top and spot.bottom() <= area.half_height {
    invariant spot == Spot { ..start, top: spot.top } and is_toward(direction, start.top, spot.top)

    // Each height that it jumped over was level with the blocker that it jumped past.
    invariant every top in -area.half_height..=area.half_height - start.height {
      if is_toward(direction, start.top, top) and not is_toward(direction, spot.top, top) {
        is_level_with_any(column, top, start.height)
      }
    }

    blocker = column.first_where(other => other.top < spot.bottom() and spot.top < other.bottom())
      else return spot
    spot.top = match direction {
      :up => blocker.top - spot.height
      :down => blocker.bottom()
    }
  }

  none
}
