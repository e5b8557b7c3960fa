// Gives each term a size and a place.
import ./lean { Lean, full_lean }
import ./letters { Extent }
import ./packing { Area, Shape, Spot, are_apart, has_no_room, is_faithful, is_inside }
import ./terms { Term, is_most_used_first }

// Smaller type than this can't be read, so a term that would need it doesn't fit.
pub const smallest_size = 12

// The type isn't shrunk to make room once the most used term is down to this size.
const smallest_top_size = 32

// The axis shows at least this lean each way, so that slight differences still look slight.
const shortest_axis = 400

// The font size of a term that `top_reviews` reviews use, from which all the others follow.
pub data TypeScale { top_reviews: Int, top_size: Size } where top_reviews > 0

// A letter's area is in proportion to the number of reviews. The size is rounded down.
spec fn is_true_to_scale(size: Int, reviews: Int, scale: TypeScale) -> Bool {
  area = scale.top_size * scale.top_size * reviews
  size * size * scale.top_reviews <= area < (size + 1) * (size + 1) * scale.top_reviews
}

pub fn TypeScale.size(self, reviews: Size) -> Size {
  claim is_true_to_scale(result, reviews, self)

  (@top_size * @top_size * reviews / @top_reviews).isqrt()
}

proof fn more_reviews_are_never_smaller(a: Placement, b: Placement, scale: TypeScale) {
  require is_true_to_scale(a.size, a.term.left + a.term.right, scale)
  require is_true_to_scale(b.size, b.term.left + b.term.right, scale)

  claim if a.term.left + a.term.right <= b.term.left + b.term.right { a.size <= b.size }
}

// A term that more reviews use is never in smaller type.
spec fn keeps_order_of_sizes(placements: [Placement]) -> Bool {
  every a in placements {
    every b in placements {
      if a.term.left + a.term.right <= b.term.left + b.term.right { a.size <= b.size }
    }
  }
}

// `reach` is how far the full lean would be from the center line.
pub data Axis { reach: Int } where reach > 0

// This rounds away from the center line, so that only an even term is on it.
pub fn Axis.x(self, lean: Lean) -> Int {
  claim result.sign() == lean.sign()
  claim 0 <= result.abs() * full_lean - lean.abs() * @reach < full_lean

  lean.sign() * (lean.abs() * @reach).ceil_div(full_lean)
}

pub data Placement {
  term: Term,
  size: Size,
  text: Extent,  // The label at that size. It's drawn in the middle of its spot.
  spot: Spot?,   // This is none if the term didn't fit.
}

pub data Cloud { scale: TypeScale, axis: Axis, placements: List<Placement> }

pub fn Cloud.unplaced(self) -> List<Term> {
  claim every placement in @placements { placement.spot is not none or result.has(placement.term) }
  claim result.size == @placements.count(placement => placement.spot is none)

  @placements.filter(placement => placement.spot is none).map(placement => placement.term)
}

fn Cloud.draws_most_used(self) -> Bool {
  @placements.first() is some(first) and first.spot is not none
}

spec fn is_sound(cloud: Cloud, terms: [Term], area: Area) -> Bool {
  cloud.placements.size == terms.size
    and (every i, placement in cloud.placements {
      placement.term == terms[i] and is_well_placed(placement, cloud, area)
    })
    and (every i in 0..terms.size {
      every j in 0..i {
        if cloud.placements[i].spot is some(spot) and cloud.placements[j].spot is some(other) {
          are_apart(spot, other)
        }
      }
    })
}

spec fn is_well_placed(placement: Placement, cloud: Cloud, area: Area) -> Bool {
  is_true_to_scale(placement.size, placement.term.left + placement.term.right, cloud.scale)
    and placement.text == letters.measure(placement.term.label).at_size(placement.size)
    and if placement.spot is some(spot) {
      is_inside(spot, area)
        and is_faithful(spot, shape_of(placement, cloud.axis), area)
        and spot.x.sign() == placement.term.lean.sign()
        and (spot.x - cloud.axis.x(placement.term.lean)).abs() <= area.max_drift
        and placement.size >= smallest_size
        and holds_text(spot, placement.text)
    }
}

pub spec fn holds_text(spot: Spot, text: Extent) -> Bool {
  text.width <= 2 * spot.half_width and text.ascent + text.descent <= spot.height
}

// A term is left out only if it's too small to read, or has no room at its place on the axis.
spec fn shows_what_fits(cloud: Cloud, area: Area) -> Bool {
  every i, placement in cloud.placements {
    if placement.spot is none and placement.size >= smallest_size {
      has_no_room(
        shape_of(placement, cloud.axis),
        cloud.placements[..i].map(other => other.spot),
        area,
      )
    }
  }
}

// The axis doesn't carry a term out of the area, unless it's more than half as wide as that.
spec fn is_within_reach(placement: Placement, axis: Axis, area: Area) -> Bool {
  if half_width(placement) <= area.half_width / 2 {
    axis.x(placement.term.lean).abs() + half_width(placement) <= area.half_width
  }
}

spec fn has_fair_axis(cloud: Cloud, area: Area) -> Bool {
  cloud.axis.reach >= area.half_width / 2 and every placement in cloud.placements {
    if placement.size >= smallest_size { is_within_reach(placement, cloud.axis, area) }
  }
}

// The cloud isn't blank, unless its first term is too small to read, or about half as wide as the
// area, or about as tall.
spec fn is_not_needlessly_blank(cloud: Cloud, area: Area) -> Bool {
  first = cloud.placements.first() else return true
  if first.size >= smallest_size
      and first.text.width + first.size + 8 <= area.half_width
      and first.text.ascent + first.text.descent + first.size <= 2 * area.half_height {
    first.spot is not none
  }
}

// What holds of a cloud at any size of type. Neither a long axis nor small type can serve as an
// excuse to leave terms out.
spec fn is_well_laid_out(cloud: Cloud, terms: [Term], area: Area) -> Bool {
  is_sound(cloud, terms, area)
    and keeps_order_of_sizes(cloud.placements)
    and shows_what_fits(cloud, area)
    and has_fair_axis(cloud, area)
    and is_not_needlessly_blank(cloud, area)
}

// Chooses the size of type. That's the best of the usual steps, unless it takes some other size to
// draw the most used term.
pub fn lay_out(terms: [Term], area: Area, largest_size: Size) -> Cloud {
  require terms.first() is some(top) and top.reviews() > 0
  proved require is_most_used_first(terms)

  claim is_well_laid_out(result, terms, area)
  claim result.scale.top_reviews == terms[0].reviews()
  claim min(largest_size, smallest_top_size) <= result.scale.top_size <= largest_size

  // The most used term is drawn if any size of type that's allowed would draw it.
  claim every top_size in smallest_top_size..=largest_size {
    if lay_out_at(TypeScale { ..result.scale, top_size }, terms, area) returns other {
      result.draws_most_used() or not other.draws_most_used()
    }
  }

  largest = TypeScale { top_reviews: terms[0].reviews(), top_size: largest_size }
  usual = best_cloud(usual_steps(largest), terms, area)
  if usual.draws_most_used() { return usual }

  // Smaller type doesn't always help, since the axis grows as rare terms drop out. So the steps may
  // have jumped over every size that draws it.
  others = every_step(largest).filter(scale => is_worth_packing(scale, terms, area))
  if others.is_empty() { return usual }
  best = best_cloud(others, terms, area)
  if best.draws_most_used() { best } else { usual }
}

// Shrinks the type by a sixteenth at a time.
fn usual_steps(largest: TypeScale) -> List<TypeScale> {
  claim not result.is_empty()
  claim every scale in result {
    scale.top_reviews == largest.top_reviews
      and min(largest.top_size, smallest_top_size) <= scale.top_size <= largest.top_size
  }

  var steps: List<TypeScale> = [largest]
  var top_size: Size = largest.top_size * 15 / 16
  while top_size >= smallest_top_size {
    steps.push(TypeScale { ..largest, top_size })
    top_size = top_size * 15 / 16
  }

  steps
}

// Shrinks the type by a pixel at a time.
fn every_step(largest: TypeScale) -> List<TypeScale> {
  claim every scale in result {
    scale.top_reviews == largest.top_reviews
      and smallest_top_size <= scale.top_size <= largest.top_size
  }

  claim every top_size in smallest_top_size..=largest.top_size {
    result.has(TypeScale { ..largest, top_size })
  }

  List.filled_by(max(largest.top_size - smallest_top_size + 1, 0), smaller => {
    TypeScale { ..largest, top_size: largest.top_size - smaller }
  })
}

// Tries each scale in turn until every term fits, and returns the first cloud with the most merit.
fn best_cloud(scales: [TypeScale], terms: [Term], area: Area) -> Cloud {
  require not scales.is_empty()
  proved require is_most_used_first(terms)

  claim is_well_laid_out(result, terms, area) and scales.has(result.scale)
  claim result.draws_most_used() or none_draws_most_used(scales, terms, area)

  var best = lay_out_at(scales[0], terms, area)
  for at in 1..scales.size {
    invariant is_well_laid_out(best, terms, area) and scales.has(best.scale)
    invariant best.draws_most_used() or none_draws_most_used(scales[..at], terms, area)

    if best.placements.all(placement => placement.spot is not none) { break }
    cloud = lay_out_at(scales[at], terms, area)
    if merit(cloud) > merit(best) { best = cloud }
  }

  best
}

spec fn none_draws_most_used(scales: [TypeScale], terms: [Term], area: Area) -> Bool {
  every scale in scales {
    if lay_out_at(scale, terms, area) returns cloud { not cloud.draws_most_used() }
  }
}

// Whether the most used term can be moved inside the area. This is much quicker than packing.
fn is_worth_packing(scale: TypeScale, terms: [Term], area: Area) -> Bool {
  sized = with_sizes(terms, scale)
  first = sized.first() else return false
  shape = shape_of(first, fit_axis(legible_of(sized), area))
  max(shape.x.abs() - area.max_drift, 0) + shape.half_width <= area.half_width
}

// Drawing the most used term comes before showing the most reviews.
fn merit(cloud: Cloud) -> (Bool, Int) { (cloud.draws_most_used(), reviews_shown(cloud)) }

fn reviews_shown(cloud: Cloud) -> Int {
  cloud.placements.sum(placement => if placement.spot is none {
    0
  } else {
    placement.term.reviews()
  })
}

fn lay_out_at(scale: TypeScale, terms: [Term], area: Area) -> Cloud {
  proved require is_most_used_first(terms)

  claim result.scale == scale
  claim is_well_laid_out(result, terms, area)
  claim if result.draws_most_used() { is_worth_packing(scale, terms, area) }

  sized = with_sizes(terms, scale)
  prove every i, placement in sized {
    placement.term == terms[i]
      and is_true_to_scale(placement.size, placement.term.left + placement.term.right, scale)
  }

  prove every a in sized {
    every b in sized {
      if a.term.left + a.term.right <= b.term.left + b.term.right { a.size <= b.size }
    }
  } by {
    more_reviews_are_never_smaller(a, b, scale)
  }

  legible = legible_of(sized)

  // The sizes only go down, so every legible term is given to the packer.
  prove every i, placement in sized { (placement.size >= smallest_size) == (i < legible.size) }
  axis = fit_axis(legible, area)
  shapes = legible.map(placement => shape_of(placement, axis))
  spots = packing.pack(shapes, area)
  placements = List.filled_by(sized.size, at => {
    Placement { ..sized[at], spot: if at < spots.size { spots[at] } else { none } }
  })

  prove every i in 0..spots.size { placements[..i].map(other => other.spot) == spots[..i] }

  Cloud { scale, axis, placements }
}

fn with_sizes(terms: [Term], scale: TypeScale) -> List<Placement> {
  terms.map(term => with_size(term, scale))
}

fn legible_of(sized: [Placement]) -> [Placement] {
  sized[..sized.find_where(placement => placement.size < smallest_size) else sized.size]
}

fn with_size(term: Term, scale: TypeScale) -> Placement {
  size = scale.size(term.reviews())
  Placement { term, size, text: letters.measure(term.label).at_size(size), spot: none }
}

// The gap at each side is wider than a space, so that two neighbors don't read as a phrase.
fn half_width(placement: Placement) -> Size {
  placement.text.width.ceil_div(2) + placement.size / 6 + 3
}

fn shape_of(placement: Placement, axis: Axis) -> Shape {
  // The other claims judge by this box, so it mustn't be much larger than the letters.
  claim result.x == axis.x(placement.term.lean)
  claim 2 * result.half_width <= placement.text.width + placement.size / 2 + 8
  claim result.height <= placement.text.ascent + placement.text.descent + placement.size / 4 + 4

  Shape {
    x: axis.x(placement.term.lean),
    half_width: half_width(placement),
    height: placement.text.ascent + placement.text.descent + placement.size / 8 + 4,
  }
}

// Stretches the axis as far as leaves each term inside the area. A term that's more than half as
// wide as the area gets no say, or it would squeeze all the others together.
fn fit_axis(placements: [Placement], area: Area) -> Axis {
  claim result.reach >= area.half_width / 2
  claim every placement in placements { is_within_reach(placement, result, area) }

  var reach = area.half_width * full_lean / shortest_axis
  for at, placement in placements {
    invariant every earlier in placements[..at] {
      if half_width(earlier) <= area.half_width / 2 {
        reach * earlier.term.lean.abs() <= (area.half_width - half_width(earlier)) * full_lean
      }
    }

    room = area.half_width - half_width(placement)
    if placement.term.lean != 0 and room >= area.half_width / 2 {
      reach = min(reach, room * full_lean / placement.term.lean.abs())
    }
  }

  Axis { reach }
}
