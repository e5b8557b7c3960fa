// The one thing that's understood of a rating.
import ./words { Word }

// A number straight after "out of", as in "two out of five stars", isn't the rating that was given.
pub fn is_top_of_scale(review: [Word], at: Int) -> Bool {
  at >= 2
    and review[at - 2].spelling == "out"
    and review[at - 1].spelling == "of"
    and review[at].is_number()
}
