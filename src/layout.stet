// Gives each term a size and a place.
import ./lean { Lean, full_lean }
import ./letters { Extent }
import ./packing { Area, Shape, Spot, are_apart, is_inside }
import ./terms { Term }

// Smaller type than this can't be read, so a term that would need it doesn't fit.
pub const smallest_size = 12

// The type isn't shrunk to make room once the most used term is down to this size.
const smallest_top_size = 32

// The axis shows at least this lean each way, so that slight differences still look slight.
const shortest_axis = 400

// The font size of a term that `top_reviews` reviews use, from which all the others follow.
pub data TypeScale { top_reviews: Int, top_size: Size } where top_reviews > 0

// A letter's area is in proportion to the number of reviews.
pub fn TypeScale.size(self, reviews: Size) -> Size {
  (@top_size * @top_size * reviews / @top_reviews).isqrt()
}

pub proof fn more_reviews_are_never_smaller(scale: TypeScale, fewer: Size, more: Size) {
  require fewer <= more

  claim scale.size(fewer) <= scale.size(more)
}

// `reach` is how far the full lean would be from the center line.
pub data Axis { reach: Int } where reach > 0

// This rounds away from the center line, so that only an even term is on it.
pub fn Axis.x(self, lean: Lean) -> Int {
  claim result.sign() == lean.sign()

  lean.sign() * (lean.abs() * @reach).ceil_div(full_lean)
}

pub data Placement {
  term: Term,
  size: Size,
  text: Extent,  // The label at that size. It's drawn in the middle of its spot.
  spot: Spot?,   // This is none if the term didn't fit.
}

pub data Cloud { scale: TypeScale, axis: Axis, placements: List<Placement> }

pub fn Cloud.unplaced(self) -> List<Term> {
  claim every placement in @placements { placement.spot is not none or result.has(placement.term) }

  @placements.filter(placement => placement.spot is none).map(placement => placement.term)
}

spec fn is_sound(cloud: Cloud, terms: [Term], area: Area) -> Bool {
  cloud.placements.size == terms.size
    and (every i, placement in cloud.placements {
      placement.term == terms[i] and is_well_placed(placement, cloud, area)
    })
    and (every i in 0..terms.size {
      every j in 0..i {
        if cloud.placements[i].spot is some(spot) and cloud.placements[j].spot is some(other) {
          are_apart(spot, other)
        }
      }
    })
}

spec fn is_well_placed(placement: Placement, cloud: Cloud, area: Area) -> Bool {
  if placement.spot is some(spot) {
    is_inside(spot, area)
      and spot.x.sign() == placement.term.lean.sign()
      and (spot.x - cloud.axis.x(placement.term.lean)).abs() <= area.max_drift
      and placement.size == cloud.scale.size(placement.term.reviews())
      and placement.text.width <= 2 * spot.half_width
      and placement.text.ascent + placement.text.descent <= spot.height
  }
}

// Tries smaller and smaller type until every term fits. If that never happens, it returns the cloud
// that shows the most. The terms have to be in order, with the most used first.
pub fn lay_out(terms: [Term], area: Area, largest_size: Size) -> Cloud {
  require terms.first() is some(top) and top.reviews() > 0

  claim is_sound(result, terms, area)

  var scale = TypeScale { top_reviews: terms[0].reviews(), top_size: largest_size }
  var best = lay_out_at(scale, terms, area)
  while best.placements.any(placement => placement.spot is none) {
    scale.top_size = scale.top_size * 15 / 16
    if scale.top_size < smallest_top_size { break }
    cloud = lay_out_at(scale, terms, area)
    if reviews_shown(cloud) > reviews_shown(best) { best = cloud }
  }

  best
}

fn reviews_shown(cloud: Cloud) -> Int {
  cloud.placements.sum(placement => if placement.spot is none {
    0
  } else {
    placement.term.reviews()
  })
}

fn lay_out_at(scale: TypeScale, terms: [Term], area: Area) -> Cloud {
  claim is_sound(result, terms, area)

  sized = terms.map(term => with_size(term, scale))
  legible = sized[..sized.find_where(placement => placement.size < smallest_size) else sized.size]
  axis = fit_axis(legible, area)
  spots = packing.pack(legible.map(placement => shape_of(placement, axis)), area)
  placements = List.filled_by(sized.size, at => {
    Placement { ..sized[at], spot: if at < spots.size { spots[at] } else { none } }
  })

  Cloud { scale, axis, placements }
}

fn with_size(term: Term, scale: TypeScale) -> Placement {
  size = scale.size(term.reviews())
  Placement { term, size, text: letters.measure(term.label).at_size(size), spot: none }
}

// The gap at each side is wider than a space, so that two neighbors don't read as a phrase.
fn half_width(placement: Placement) -> Size {
  placement.text.width.ceil_div(2) + placement.size / 6 + 3
}

fn shape_of(placement: Placement, axis: Axis) -> Shape {
  Shape {
    x: axis.x(placement.term.lean),
    half_width: half_width(placement),
    height: placement.text.ascent + placement.text.descent + placement.size / 8 + 4,
  }
}

// Stretches the axis as far as leaves each term inside the area. A term that's more than half as
// wide as the area gets no say, or it would squeeze all the others together.
fn fit_axis(placements: [Placement], area: Area) -> Axis {
  var reach = area.half_width * full_lean / shortest_axis
  for placement in placements {
    room = area.half_width - half_width(placement)
    if placement.term.lean != 0 and room >= area.half_width / 2 {
      reach = min(reach, room * full_lean / placement.term.lean.abs())
    }
  }

  Axis { reach }
}
