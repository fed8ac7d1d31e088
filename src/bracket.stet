// The Kauffman bracket, scaled so that a plain circle's is 1.
//
// The definition sums over all 2^n ways to smooth n crossings. This smooths them one at a time, and
// merges the ways that leave the other crossings wired alike, so there are far fewer to follow.
import ./kauffman { Smoothing }
import ./polynomial { Polynomial, exact, is_within }
import ./skein { is_left }
import ./sphere
import ./sums { Sums, bulk, max_power, max_power_before_last, power_per_crossing, product }
import ./wiring { End, Wiring, crossing_of, end_at, opposite, turned }

// A crossing multiplies the total size of the coefficients by at most 6, and 6^24 fits in an Int.
pub const max_crossings = 24

pub fn of(finished: Wiring) -> Polynomial {
  require 1 <= finished.crossing_count() <= max_crossings
  proved require sphere.is_complete(finished.mates)
  claim every power: Int {
    exact(result, power) == kauffman.coefficient(finished.mates, finished.unders, power)
  }

  claim never panics

  // Each way that the remaining ends may be joined has the sum of the smoothings that lead to it.
  var ways: Sums = Map.of_pairs([(finished.mates, polynomial.one())])
  order = smoothing_order(finished)
  proof sums.at_the_start(ways, finished, order)
  for step in 0..order.size {
    invariant sums.are_bounded(ways, finished, order[step..], step) and ways.size <= 1 << step
    invariant sums.total_bulk(ways) <= Int(6).power(step)
    invariant every power: Int {
      sums.total(ways, finished, order[step..], power)
        == kauffman.coefficient(finished.mates, finished.unders, power)
    }

    proof sums.there_is_room(step)
    ways = smooth_first(ways, finished, order[step..])
  }

  proof sums.at_the_end(ways, finished, order[order.size..], order.size)
  [bracket] = ways.values() else panic("there's only one way to join no ends")
  bracket
}

// Smooths the first of the crossings that are left, in both ways.
fn smooth_first(ways: Sums, finished: Wiring, left: [Size]) -> Sums {
  spec step = finished.unders.size - left.size
  proved require 1 <= left.size <= finished.unders.size <= max_crossings
  proved require sums.are_bounded(ways, finished, left, step)
  proved require 6 * sums.total_bulk(ways) <= Int.max_value() and ways.size <= 1 << 24
  claim sums.are_bounded(result, finished, left[1..], step + 1)
    and 1 <= result.size <= 2 * ways.size
  claim sums.total_bulk(result) <= 6 * sums.total_bulk(ways)
  claim every power: Int {
    sums.total(result, finished, left[1..], power) == sums.total(ways, finished, left, power)
  }

  claim never panics

  var next: Sums = Map()
  for mates, sum in ways {
    invariant next.size <= 2 * (ways.size - _rest.size())
      and (_rest.size() == ways.size or next.size >= 1)
    invariant sums.are_within(next, finished, left[1..], step + 1)
    invariant sums.total_bulk(next)
      <= 6 * (sums.total_bulk(ways) - _rest.entry_list().sum(way => bulk(way.value)))
    invariant every power: Int {
      sums.total(next, finished, left[1..], power)
        == sums.total(ways, finished, left, power)
          - _rest.entry_list().sum(way => product(way.value, way.key, finished, left, power))
    }

    proof sums.both_smoothings(sum, mates, finished, left)
    add_smoothing(edit next, mates, sum, :first_to_second, finished, left)
    add_smoothing(edit next, mates, sum, :second_to_third, finished, left)
  }

  next
}

fn add_smoothing(
  edit next: Sums,
  mates: [End],
  sum: Polynomial,
  way: Smoothing,
  finished: Wiring,
  left: [Size],
) {
  spec step = finished.unders.size - left.size
  proved require 1 <= left.size <= finished.unders.size <= max_crossings
  proved require is_left(mates, finished.unders, left) and is_within(sum, power_per_crossing * step)
  proved require sums.are_within(next, finished, left[1..], step + 1) and next.size <= 1 << 25
  proved require sums.total_bulk(next) + sums.added_bulk(sum, mates, left, way) <= Int.max_value()
  claim sums.are_within(next, finished, left[1..], step + 1) and 1 <= next.size <= old next.size + 1
  claim sums.total_bulk(next) <= sums.total_bulk(old next) + sums.added_bulk(sum, mates, left, way)
  claim every power: Int {
    sums.total(next, finished, left[1..], power)
      == sums.total(old next, finished, left[1..], power)
        + sums.added(sum, mates, finished, left, way, power)
  }

  claim never panics

  proof skein.smoothing_first(mates, finished.unders, left, way)

  // The smoothing that's worth A joins each end that passes underneath to the next end
  // counterclockwise. The one that's worth 1/A does that for those that pass over.
  end = end_at(left[0], if way is :first_to_second { 0 } else { 1 })
  shift = if end == finished.under_end(left[0]) { 1 } else { -1 }
  var smoothed = copy mates
  var loops = connect(edit smoothed, end, turned(end))
  loops += connect(edit smoothed, opposite(end), turned(opposite(end)))
  prove smoothed == skein.smoothed(mates, left[0], way)
    and loops == skein.closed(mates, left[0], way)
  if left.size == 1 { loops -= 1 }  // The last loop is the plain circle.

  spec was = next.get(smoothed) else polynomial.zero()
  proof sums.one_of_them(next, smoothed, was, finished, left[1..], step + 1)
  add_with_loops(edit next.get_or_insert(smoothed, polynomial.zero()), sum, shift, loops)
  proof sums.adding(
    old next,
    next,
    smoothed,
    was,
    next[smoothed],
    sum,
    shift,
    loops,
    finished,
    left[1..],
    step,
  )
}

// Replaces two ends of a crossing with an arc, and returns how many loops that closes, 0 or 1.
fn connect(edit mates: List<End>, first: End, second: End) -> Int {
  proved require skein.can_bridge(mates, first, second)
  claim mates == skein.bridged(old mates, first, second)
    and result == Int((old mates)[first] == second)
  claim never panics

  (before, after) = (mates[first], mates[second])
  mates[before] = after
  mates[after] = before
  mates[first] = first
  mates[second] = second
  if before == second { 1 } else { 0 }
}

// Adds `sum` times A^shift, with a factor of -A^2 - A^-2 for each loop.
fn add_with_loops(edit total: Polynomial, sum: Polynomial, shift: Int, loops: Int) {
  proved require 0 <= loops <= 2
    and -1 <= shift <= 1
    and is_within(total, max_power)
    and is_within(sum, max_power_before_last)
  proved require bulk(total) + sums.growth(bulk(sum), loops) <= Int.max_value()
  claim sums.is_added(old total, total, sum, shift, loops)
  claim never panics

  proof sums.below_bulk(total)
  proof sums.below_bulk(sum)
  if loops == 0 { return total.add_multiple(sum, 1, shift) }
  sign = if loops == 1 { -1 } else { 1 }
  total.add_multiple(sum, sign, shift + 2 * loops)
  total.add_multiple(sum, sign, shift - 2 * loops)
  if loops == 2 { total.add_multiple(sum, 2, shift) }
}

// Always takes the crossing with the most strands to those already taken. That keeps few strands
// between the two groups, and so few ways to join them.
fn smoothing_order(finished: Wiring) -> List<Size> {
  claim is_permutation(result, range_list(0, finished.unders.size))
  claim never panics

  var order = List<Size>(), is_taken = List.filled(finished.crossing_count(), false)
  var remaining: List<Size> = List.filled_by(finished.crossing_count(), crossing => crossing)
  while remaining.find_max_by(crossing => {
    finished.mates[4 * crossing..4 * crossing + 4].count(mate => is_taken[crossing_of(mate)])
  }) is some(best) {
    invariant is_permutation(order + remaining, range_list(0, finished.unders.size))
    invariant is_taken.size == finished.unders.size
      and every crossing in remaining { crossing < is_taken.size }

    is_taken[remaining[best]] = true
    order.push(remaining.remove(best))
  }

  order
}
