import random

const page = Area { half_width: 600, half_height: 300, max_drift: 40 }

const usual_sizes: List<Size> = [100, 93, 87, 81, 75, 70, 65, 60, 56, 52, 48, 45, 42, 39, 36, 33]

fn on_page(terms: [Term]) -> Cloud { lay_out(terms, page, 100) }

fn term(label: Str, reviews: Size, lean: Lean) -> Term {
  Term { key: label, label, left: 0, right: reviews, lean }
}

fn unplaced_labels(cloud: Cloud) -> List<Text> { cloud.unplaced().map(left_out => left_out.label) }

test "four times the reviews make type twice the size" {
  cloud = on_page([term("plot", 16, 0), term("warm", 4, 300), term("dull", 1, -300)])
  expect cloud.placements.map(placement => placement.size) == [100, 50, 25]
}

test "where there's room, a term is just where its lean puts it" {
  cloud = on_page([term("warm", 9, 800), term("plot", 4, 0), term("dull", 4, -400)])
  expect cloud.placements.map(placement => placement.spot?.x) == [some(450), some(0), some(-225)]
  expect cloud.placements[0].spot?.right() == page.half_width
}

test "slight leans aren't stretched across the page" {
  expect on_page([term("warm", 9, 20)]).placements[0].spot?.x == 30
}

test "the type shrinks until everything fits" {
  cloud = on_page(List.filled_by(12, n => term("word{n}", 2, 0)))
  expect cloud.unplaced() == []
  expect cloud.scale.top_size == 45
}

test "when a column is full, the least used terms are left out" {
  cloud = on_page(List.filled_by(30, n => term("word{n}", 60 - n, 0)))
  expect unplaced_labels(cloud) == List.filled_by(11, n => "word{19 + n}")
}

test "if no size fits every term, the one that shows the most reviews is chosen" {
  // Smaller type makes room for more of the even terms, but loses the rare ones altogether.
  even = List.filled_by(30, n => term("word{n}", 60 - n, 0))
  rare = List.filled_by(each(0, 10, 200), n => term("w", 5, 200 + 4 * n))
  terms = even + rare
  shown = usual_sizes.map(top_size => {
    cloud = lay_out_at(TypeScale { top_reviews: 60, top_size }, terms, page)
    cloud.placements.filter(each_term => each_term.spot is not none).sum(drawn => drawn.term.right)
  })

  left_out = on_page(terms).unplaced().sum(unplaced => unplaced.right)
  expect left_out > 0 and terms.sum(each_term => each_term.right) - left_out == shown.max()
}

test "a term that's too wide or too small is left out, and costs the others nothing" {
  long = "ha".repeat(100)
  cloud = on_page([term("warm", 400, 500), term(long, 300, 900), term("rare", 2, -300)])
  expect unplaced_labels(cloud) == [long, "rare"]
  expect cloud.placements[0] == on_page([term("warm", 400, 500)]).placements[0]
}

test "12 pixels is the smallest type that's drawn" {
  cloud = on_page([term("plot", 10_000, 0), term("just", 144, 300), term("under", 143, -300)])
  expect cloud.placements[1].size == 12 and unplaced_labels(cloud) == ["under"]
}

type Uses = Int where 1 <= it <= 500

test "a term that's drawn is legible, true to scale and near its lean" (
  first: (Uses, Lean),
  rest: List<(Uses, Lean)>,
) {
  drawn = (rest + [first]).sorted().reversed()
  cloud = on_page(drawn.map(((reviews, lean)) => term("word", reviews, lean)))
  for placement in cloud.placements {
    spot = placement.spot else continue
    share = F64(placement.term.reviews()) / F64(drawn[0].0)
    expect placement.size >= 12
    expect (F64(placement.size) - F64(cloud.scale.top_size) * share.sqrt()).abs() < 1.001
    expect (spot.x - cloud.axis.x(placement.term.lean)).abs() <= 40
  }
}

// The first term is so long that it fits at only some sizes. The others stretch the axis, and drop
// out as the type shrinks.
fn draw_terms(seed: u64) -> List<Term> {
  var rng = random.new(seed)
  first = term("n".repeat(12 + rng.below(40)), 100, -rng.below(1001))
  rare = List.filled_by(rng.below(40), _ => term("word", 2 + rng.below(12), rng.below(1001)))
  [first] + rare.sorted_by(other => -other.right)
}

fn expect_best_size(terms: [Term]) {
  at_size = List.filled_by(69, smaller => {
    lay_out_at(TypeScale { top_reviews: 100, top_size: 100 - smaller }, terms, page)
  })

  steps = at_size.filter(cloud => usual_sizes.has(cloud.scale.top_size))
  choices = [steps, at_size]
      .map(clouds => clouds.filter(cloud => cloud.placements[0].spot is not none))
      .first_where(clouds => not clouds.is_empty())
    else steps
  expect on_page(terms) == choices.min_by(cloud => cloud.unplaced().sum(left_out => left_out.right))
}

test "of the sizes that draw the most used term, the one that shows the most is chosen" (
  seed: u64,
) {
  for offset in 0..4 { expect_best_size(draw_terms(seed +% u64(offset))) }
}
