// The proof that the bracket's partial sums add up to it, and fit in an Int. None of this is built.
import ./bracket
import ./kauffman { Smoothing, worth }
import ./polynomial { Polynomial, exact, is_within }
import ./skein { by_rule, can_smooth, closed, is_left, smoothed }
import ./sphere
import ./wiring { End, Wiring }

// Each way that the remaining ends may be joined, with the sum of the smoothings that lead to it.
pub type Sums = Map<List<End>, Polynomial>

// Smoothing a crossing moves a power by 1, and by 2 more for each of up to two loops that close.
pub const power_per_crossing = 1 + 2 * 2

// How far from 0 a sum's powers can be after the last crossing is smoothed, and just before.
pub const max_power = power_per_crossing * bracket.max_crossings
pub const max_power_before_last = max_power - power_per_crossing

// This is well beyond `max_power`, so a sum from -far to far leaves out no term.
const far = 200

// A coefficient of a series once it's multiplied by -A^2 - A^-2 for each of up to two loops.
pub spec fn with_loops(series: fn(Int) -> Int, loops: Int, power: Int) -> Int {
  if loops == 0 { return series(power) }
  if loops == 1 { return 0 - series(power - 2) - series(power + 2) }
  series(power - 4) + 2 * series(power) + series(power + 4)
}

pub spec fn growth(size: Int, loops: Int) -> Int {
  if loops == 0 { size } else if loops == 1 { 2 * size } else { 4 * size }
}

pub spec fn is_added(
  was: Polynomial,
  now: Polynomial,
  sum: Polynomial,
  shift: Int,
  loops: Int,
) -> Bool {
  every power: Int {
    exact(now, power)
      == exact(was, power) + with_loops(each => exact(sum, each), loops, power - shift)
  }
}

// Adds up the sizes of the coefficients of the powers that are less than `to`.
spec fn bulk_to(sum: Polynomial, to: Int) -> Int {
  claim result >= 0
  decreases max(to + far, 0)

  if to <= -far {
    0
  } else {
    bulk_to(sum, to - 1) + max(exact(sum, to - 1), -exact(sum, to - 1))
  }
}

pub spec fn bulk(sum: Polynomial) -> Int {
  opaque

  claim result >= 0

  bulk_to(sum, far)
}

// A coefficient of the bracket of what's left, which is 1 if that's nothing.
spec fn remainder(mates: [Int], finished: Wiring, left: [Int], power: Int) -> Int {
  opaque

  by_rule(mates, finished.unders, left, if left.is_empty() { 0 } else { -1 }, power)
}

// A coefficient of that times the terms of `sum` whose powers are less than `to`.
spec fn product_to(
  sum: Polynomial,
  mates: [Int],
  finished: Wiring,
  left: [Int],
  power: Int,
  to: Int,
) -> Int {
  decreases max(to + far, 0)

  if to <= -far { return 0 }
  product_to(sum, mates, finished, left, power, to - 1)
    + exact(sum, to - 1) * remainder(mates, finished, left, power - (to - 1))
}

pub spec fn product(
  sum: Polynomial,
  mates: [Int],
  finished: Wiring,
  left: [Int],
  power: Int,
) -> Int {
  opaque

  product_to(sum, mates, finished, left, power, far)
}

pub spec fn total(ways: Sums, finished: Wiring, left: [Int], power: Int) -> Int {
  ways.entry_list().sum(way => product(way.value, way.key, finished, left, power))
}

pub spec fn total_bulk(ways: Sums) -> Int { ways.entry_list().sum(way => bulk(way.value)) }

pub spec fn are_within(ways: Sums, finished: Wiring, left: [Int], step: Int) -> Bool {
  every mates, sum in ways {
    is_left(mates, finished.unders, left) and is_within(sum, power_per_crossing * step)
  }
}

pub spec fn are_bounded(ways: Sums, finished: Wiring, left: [Int], step: Int) -> Bool {
  ways.size >= 1 and are_within(ways, finished, left, step)
}

// The loops that get a factor when the first crossing that's left is smoothed.
spec fn counted(mates: [Int], left: [Int], way: Smoothing) -> Int {
  if left.size > 0 and can_smooth(mates, left[0]) {
    closed(mates, left[0], way) - Int(left.size == 1)
  } else {
    0
  }
}

pub spec fn added_bulk(sum: Polynomial, mates: [Int], left: [Int], way: Smoothing) -> Int {
  growth(bulk(sum), counted(mates, left, way))
}

pub spec fn added(
  sum: Polynomial,
  mates: [Int],
  finished: Wiring,
  left: [Int],
  way: Smoothing,
  power: Int,
) -> Int {
  added_to(sum, mates, finished, left, way, power, far)
}

spec fn added_to(
  sum: Polynomial,
  mates: [Int],
  finished: Wiring,
  left: [Int],
  way: Smoothing,
  power: Int,
  to: Int,
) -> Int {
  if not (left.size > 0 and can_smooth(mates, left[0]) and left[0] < finished.unders.size) {
    return 0
  }

  with_loops(
    each => product_to(sum, smoothed(mates, left[0], way), finished, left[1..], each, to),
    counted(mates, left, way),
    power - worth(way, finished.unders[left[0]]),
  )
}

pub proof fn there_is_room(step: Int) {
  require 0 <= step < 24
  claim 6 * Int(6).power(step) == Int(6).power(step + 1) <= Int.max_value()
}

// Terms that are 0 add nothing.
proof fn same_bulk(sum: Polynomial, from: Int, to: Int) {
  require from <= to, every power in from..to { exact(sum, power) == 0 }
  claim bulk_to(sum, to) == bulk_to(sum, from)
  decreases to - from

  if from < to { same_bulk(sum, from, to - 1) }
}

proof fn same_product(
  sum: Polynomial,
  mates: [Int],
  finished: Wiring,
  left: [Int],
  power: Int,
  from: Int,
  to: Int,
) {
  require from <= to, every each in from..to { exact(sum, each) == 0 }
  claim product_to(sum, mates, finished, left, power, to)
    == product_to(sum, mates, finished, left, power, from)
  decreases to - from

  if from < to {
    same_product(sum, mates, finished, left, power, from, to - 1)
  }
}

proof fn below_bulk_to(sum: Polynomial, power: Int, to: Int) {
  require -far <= power < to
  claim -bulk_to(sum, to) <= exact(sum, power) <= bulk_to(sum, to)
  decreases to - power

  if power < to - 1 { below_bulk_to(sum, power, to - 1) }
}

pub proof fn below_bulk(sum: Polynomial) {
  require is_within(sum, max_power)
  claim polynomial.is_below(sum, bulk(sum))

  prove every power in -max_power..max_power + 1 {
    -bulk(sum) <= exact(sum, power) <= bulk(sum)
  } by {
    below_bulk_to(sum, power, far)
  }
}

proof fn bulk_of_added(
  was: Polynomial,
  now: Polynomial,
  sum: Polynomial,
  shift: Int,
  loops: Int,
  to: Int,
) {
  require is_added(was, now, sum, shift, loops),
    is_within(sum, max_power_before_last),
    -1 <= shift <= 1,
    0 <= loops <= 2,
    -far <= to <= far
  claim bulk_to(now, to)
    <= bulk_to(was, to)
      + if loops == 0 {
        bulk_to(sum, to - shift)
      } else if loops == 1 {
        bulk_to(sum, to - shift - 2) + bulk_to(sum, to - shift + 2)
      } else {
        bulk_to(sum, to - shift - 4) + 2 * bulk_to(sum, to - shift) + bulk_to(sum, to - shift + 4)
      }

  decreases to + far

  if to > -far { bulk_of_added(was, now, sum, shift, loops, to - 1) }
}

proof fn product_of_added(
  was: Polynomial,
  now: Polynomial,
  sum: Polynomial,
  shift: Int,
  loops: Int,
  mates: [Int],
  finished: Wiring,
  left: [Int],
  power: Int,
  to: Int,
) {
  require is_added(was, now, sum, shift, loops),
    is_within(sum, max_power_before_last),
    -1 <= shift <= 1,
    0 <= loops <= 2,
    -far <= to <= far
  claim product_to(now, mates, finished, left, power, to)
    == product_to(was, mates, finished, left, power, to) + with_loops(
      step => product_to(sum, mates, finished, left, power + step, to + step),
      loops,
      -shift,
    )
  decreases to + far

  if to > -far {
    product_of_added(was, now, sum, shift, loops, mates, finished, left, power, to - 1)
    prove exact(now, to - 1)
      == exact(was, to - 1) + with_loops(each => exact(sum, each), loops, to - 1 - shift)
  } else {
    prove every step in -5..6 {
      product_to(sum, mates, finished, left, power + step, to + step) == 0
    } by {
      same_product(sum, mates, finished, left, power + step, -far - 5, to + step)
    }
  }
}

proof fn whole_product(
  was: Polynomial,
  now: Polynomial,
  sum: Polynomial,
  shift: Int,
  loops: Int,
  mates: [Int],
  finished: Wiring,
  left: [Int],
  power: Int,
) {
  require is_added(was, now, sum, shift, loops),
    is_within(sum, max_power_before_last),
    -1 <= shift <= 1,
    0 <= loops <= 2
  claim product(now, mates, finished, left, power)
    == product(was, mates, finished, left, power)
      + with_loops(each => product_to(sum, mates, finished, left, each, far), loops, power - shift)

  product_of_added(was, now, sum, shift, loops, mates, finished, left, power, far)
  prove every step in -5..6 {
    product_to(sum, mates, finished, left, power + step, far + step)
      == product_to(sum, mates, finished, left, power + step, far)
  }
}

proof fn whole_bulk(was: Polynomial, now: Polynomial, sum: Polynomial, shift: Int, loops: Int) {
  require is_added(was, now, sum, shift, loops),
    is_within(sum, max_power_before_last),
    -1 <= shift <= 1,
    0 <= loops <= 2
  claim bulk(now) <= bulk(was) + growth(bulk(sum), loops)

  bulk_of_added(was, now, sum, shift, loops, far)
  prove every to in far - 5..far + 6 { bulk_to(sum, to) == bulk(sum) } by {
    same_bulk(sum, min(far, to), max(far, to))
  }
}

proof fn first_crossing(mates: [Int], finished: Wiring, left: [Int], way: Smoothing, power: Int) {
  require is_left(mates, finished.unders, left), left.size > 0, can_smooth(mates, left[0])

  spec after = smoothed(mates, left[0], way)
  claim by_rule(after, finished.unders, left[1..], closed(mates, left[0], way) - 1, power)
    == with_loops(
      each => remainder(after, finished, left[1..], each),
      counted(mates, left, way),
      power,
    )

  none_yet = if left.size == 1 { 0 } else { -1 }
  skein.one_more_loop(after, finished.unders, left[1..], none_yet, power)
  skein.one_more_loop(after, finished.unders, left[1..], none_yet, power - 2)
  skein.one_more_loop(after, finished.unders, left[1..], none_yet, power + 2)
  skein.one_more_loop(after, finished.unders, left[1..], none_yet + 1, power)
}

proof fn one_more_added(
  sum: Polynomial,
  mates: [Int],
  finished: Wiring,
  left: [Int],
  way: Smoothing,
  power: Int,
  to: Int,
) {
  require is_left(mates, finished.unders, left),
    left.size > 0,
    can_smooth(mates, left[0]),
    to > -far
  claim added_to(sum, mates, finished, left, way, power, to)
    == added_to(sum, mates, finished, left, way, power, to - 1)
      + exact(sum, to - 1) * by_rule(
        smoothed(mates, left[0], way),
        finished.unders,
        left[1..],
        closed(mates, left[0], way) - 1,
        power - (to - 1) - worth(way, finished.unders[left[0]]),
      )

  first_crossing(
    mates,
    finished,
    left,
    way,
    power - (to - 1) - worth(way, finished.unders[left[0]]),
  )
}

proof fn both_smoothings_to(
  sum: Polynomial,
  mates: [Int],
  finished: Wiring,
  left: [Int],
  power: Int,
  to: Int,
) {
  require is_left(mates, finished.unders, left),
    left.size > 0,
    can_smooth(mates, left[0]),
    to >= -far
  claim product_to(sum, mates, finished, left, power, to)
    == added_to(sum, mates, finished, left, :first_to_second, power, to)
      + added_to(sum, mates, finished, left, :second_to_third, power, to)
  decreases to + far

  if to > -far {
    both_smoothings_to(sum, mates, finished, left, power, to - 1)
    one_more_added(sum, mates, finished, left, :first_to_second, power, to)
    one_more_added(sum, mates, finished, left, :second_to_third, power, to)
  }
}

pub proof fn both_smoothings(sum: Polynomial, mates: [Int], finished: Wiring, left: [Int]) {
  require is_left(mates, finished.unders, left), left.size > 0
  claim every power: Int {
    product(sum, mates, finished, left, power)
      == added(sum, mates, finished, left, :first_to_second, power)
        + added(sum, mates, finished, left, :second_to_third, power)
  }

  claim added_bulk(sum, mates, left, :first_to_second)
      + added_bulk(sum, mates, left, :second_to_third)
    <= 6 * bulk(sum)

  skein.smoothing_first(mates, finished.unders, left, :first_to_second)

  // Each loop doubles the bulk, so the two smoothings make at most 4 + 2 times as much.
  skein.three_loops_at_most(mates, left[0])
  prove every power: Int {
    product(sum, mates, finished, left, power)
      == added(sum, mates, finished, left, :first_to_second, power)
        + added(sum, mates, finished, left, :second_to_third, power)
  } by {
    both_smoothings_to(sum, mates, finished, left, power, far)
  }
}

// `was` is the sum for these mates, or zero if they have none.
spec fn is_sum_for(ways: Sums, mates: List<End>, was: Polynomial) -> Bool {
  if ways.get(mates) is some(sum) {
    identical(sum, was)
  } else {
    every power: Int { exact(was, power) == 0 }
  }
}

pub proof fn one_of_them(
  ways: Sums,
  mates: List<End>,
  was: Polynomial,
  finished: Wiring,
  left: [Int],
  step: Int,
) {
  require is_sum_for(ways, mates, was), are_within(ways, finished, left, step)
  claim bulk(was) <= total_bulk(ways) and is_within(was, power_per_crossing * step)

  if not ways.has(mates) { same_bulk(was, -far, far) }
}

pub proof fn adding(
  before: Sums,
  after: Sums,
  mates: List<End>,
  was: Polynomial,
  now: Polynomial,
  sum: Polynomial,
  shift: Int,
  loops: Int,
  finished: Wiring,
  left: [Int],
  step: Int,
) {
  require is_sum_for(before, mates, was),
    identical(after.entry_list(), map_with_entry(before.entry_list(), mates, now))
  require is_added(was, now, sum, shift, loops), -1 <= shift <= 1, 0 <= loops <= 2, 0 <= step < 24
  require is_within(sum, power_per_crossing * step), is_within(was, power_per_crossing * (step + 1))
  claim is_within(now, power_per_crossing * (step + 1))
  claim total_bulk(after) <= total_bulk(before) + growth(bulk(sum), loops)
  claim every power: Int {
    total(after, finished, left, power)
      == total(before, finished, left, power) + with_loops(
        each => product_to(sum, mates, finished, left, each, far),
        loops,
        power - shift,
      )
  }

  whole_bulk(was, now, sum, shift, loops)
  if not before.has(mates) { same_bulk(was, -far, far) }
  prove every power: Int {
    total(after, finished, left, power)
      == total(before, finished, left, power) + with_loops(
        each => product_to(sum, mates, finished, left, each, far),
        loops,
        power - shift,
      )
  } by {
    whole_product(was, now, sum, shift, loops, mates, finished, left, power)
    if not before.has(mates) { same_product(was, mates, finished, left, power, -far, far) }
    map_sum_with(
      before.entry_list(),
      mates,
      now,
      way => product(way.value, way.key, finished, left, power),
    )
  }
}

pub proof fn at_the_start(ways: Sums, finished: Wiring, order: [Int]) {
  require sphere.is_complete(finished.mates),
    finished.unders.size > 0,
    is_permutation(order, range_list(0, finished.unders.size))
  require ways.size == 1, ways.entry_list()[0].key == finished.mates
  require every power: Int { exact(ways.entry_list()[0].value, power) == Int(power == 0) }
  claim are_bounded(ways, finished, order, 0) and total_bulk(ways) == 1
  claim every power: Int {
    total(ways, finished, order, power)
      == kauffman.coefficient(finished.mates, finished.unders, power)
  }

  one = ways.entry_list()[0].value
  prove every at in 0..finished.unders.size { order.has(at) }
  same_bulk(one, -far, 0)
  same_bulk(one, 1, far)
  prove bulk_to(one, 1) == 1
  prove every power: Int {
    product(one, finished.mates, finished, order, power)
      == kauffman.coefficient(finished.mates, finished.unders, power)
  } by {
    same_product(one, finished.mates, finished, order, power, -far, 0)
    same_product(one, finished.mates, finished, order, power, 1, far)
    skein.rule_gives_the_bracket(finished.mates, finished.unders, order, power)
  }
}

proof fn times_one(
  sum: Polynomial,
  mates: [Int],
  finished: Wiring,
  left: [Int],
  power: Int,
  to: Int,
) {
  require left.is_empty(), to >= -far
  claim product_to(sum, mates, finished, left, power, to)
    == if -far <= power < to { exact(sum, power) } else { 0 }
  decreases to + far

  if to > -far { times_one(sum, mates, finished, left, power, to - 1) }
}

pub proof fn at_the_end(ways: Sums, finished: Wiring, left: [Int], step: Int) {
  require are_bounded(ways, finished, left, step), left.is_empty(), step <= 24
  claim ways.size == 1
  claim every power: Int {
    total(ways, finished, left, power) == exact(ways.entry_list()[0].value, power)
  }

  all = ways.entry_list()
  prove if all.size > 1 { all[0].key == all[1].key }
  prove every power: Int {
    product(all[0].value, all[0].key, finished, left, power) == exact(all[0].value, power)
  } by {
    times_one(all[0].value, all[0].key, finished, left, power, far)
  }
}
