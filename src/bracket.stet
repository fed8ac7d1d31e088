// The Kauffman bracket, scaled so that a plain circle's is 1.
//
// The definition sums over all 2^n ways to smooth n crossings. This smooths them one at a time, and
// merges the ways that leave the other crossings wired alike, so there are far fewer to follow.
import ./polynomial { Polynomial }
import ./wiring { End, Wiring, crossing_of, end_at, opposite, turned }

// A crossing's two smoothings close at most two loops and one, and each loop doubles the terms. So
// a crossing multiplies the total size of the coefficients by at most 6, and 6^24 fits in an Int.
pub const max_crossings = 24

pub fn of(finished: Wiring) -> Polynomial {
  require 1 <= finished.crossing_count() <= max_crossings

  // Each way that the remaining ends may be joined has the sum of the smoothings that lead to it.
  var sums = Map.of_pairs([(finished.mates, polynomial.one())])
  order = smoothing_order(finished)
  for step, crossing in order {
    under = finished.under_end(crossing)
    var next = Map<List<End>, Polynomial>()
    for mates, sum in sums {
      // The smoothing that's worth A joins each end that passes underneath to the next end
      // counterclockwise. The one that's worth 1/A does that for those that pass over.
      for (end, power) in [(under, 1), (turned(under), -1)] {
        var smoothed = copy mates
        var loops = connect(edit smoothed, end, turned(end))
        loops += connect(edit smoothed, opposite(end), turned(opposite(end)))
        if step == order.size - 1 { loops -= 1 }  // The last loop is the plain circle.
        add_with_loops(edit next.get_or_insert(smoothed, polynomial.zero()), sum, 1, power, loops)
      }
    }

    sums = next
  }

  [bracket] = sums.values() else panic("there's only one way to join no ends")
  bracket
}

// Replaces two ends of a crossing with an arc, and returns how many loops that closes, 0 or 1.
fn connect(edit mates: List<End>, first: End, second: End) -> Int {
  (before, after) = (mates[first], mates[second])
  mates[before] = after
  mates[after] = before
  mates[first] = first
  mates[second] = second
  if before == second { 1 } else { 0 }
}

// Adds `sum` times `sign` times A^power, with a factor of -A^2 - A^-2 for each loop.
fn add_with_loops(edit total: Polynomial, sum: Polynomial, sign: Int, power: Int, loops: Int) {
  if loops == 0 { return total.add_multiple(sum, sign, power) }
  add_with_loops(edit total, sum, -sign, power + 2, loops - 1)
  add_with_loops(edit total, sum, -sign, power - 2, loops - 1)
}

// Always takes the crossing with the most strands to those already taken. That keeps few strands
// between the two groups, and so few ways to join them.
fn smoothing_order(finished: Wiring) -> List<Size> {
  var order = List<Size>(), is_taken = List.filled(finished.crossing_count(), false)
  var remaining: List<Size> = List.filled_by(finished.crossing_count(), crossing => crossing)
  while remaining.find_max_by(crossing => {
    finished.mates[4 * crossing..4 * crossing + 4].count(mate => is_taken[crossing_of(mate)])
  }) is some(best) {
    is_taken[remaining[best]] = true
    order.push(remaining.remove(best))
  }

  order
}
