// The proof that the sum over all states can be worked out by taking out one crossing at a time, in
// any order. None of this is built.
import ./crossing { Under }
import ./groups { agree, are_links, tied }
import ./kauffman { Smoothing, across, arcs, loop_factor, loops, sum_of_states, worth }
import ./sphere { are_mates }

// Both ends have strands.
pub spec fn can_bridge(mates: [Int], a: Int, b: Int) -> Bool {
  are_mates(mates)
    and 0 <= a < mates.size
    and 0 <= b < mates.size
    and a != b
    and mates[a] != a
    and mates[b] != b
}

// Makes one strand of those at two ends, which are left loose.
pub spec fn bridged(mates: [Int], a: Int, b: Int) -> [Int] {
  opaque

  require can_bridge(mates, a, b)
  claim result.size == mates.size and are_mates(result)
  claim every end in 0..mates.size { result[end] == bridged_mate(mates, a, b, end) }
  claim every end in 0..mates.size {
    (result[end] == end) == (end == a or end == b or mates[end] == end)
  }

  range_list(0, mates.size).map(end => bridged_mate(mates, a, b, end))
}

spec fn bridged_mate(mates: [Int], a: Int, b: Int, end: Int) -> Int {
  require 0 <= a < mates.size and 0 <= b < mates.size and 0 <= end < mates.size

  if end == a or end == b {
    end
  } else if mates[end] == a {
    mates[b]
  } else if mates[end] == b {
    mates[a]
  } else {
    mates[end]
  }
}

// The crossings in `order` are still there, once each, and the ends of all the others are loose.
pub spec fn is_left(mates: [Int], unders: [Under], order: [Int]) -> Bool {
  are_mates(mates)
    and mates.size == 4 * unders.size
    and every i in 0..order.size {
      0 <= order[i] < unders.size and every j in 0..i { order[j] != order[i] }
    }
    and every end in 0..mates.size { (mates[end] != end) == order.has(end / 4) }
}

pub spec fn can_smooth(mates: [Int], crossing: Int) -> Bool {
  are_mates(mates)
    and 0 <= 4 * crossing < mates.size
    and mates[4 * crossing] != 4 * crossing
    and mates[4 * crossing + 1] != 4 * crossing + 1
    and mates[4 * crossing + 2] != 4 * crossing + 2
    and mates[4 * crossing + 3] != 4 * crossing + 3
}

// A smoothing's first arc joins this end to the next, and its second arc joins the other two.
pub spec fn arc_start(crossing: Int, way: Smoothing) -> Int {
  4 * crossing + Int(way is :second_to_third)
}

pub spec fn half_smoothed(mates: [Int], crossing: Int, way: Smoothing) -> [Int] {
  require can_smooth(mates, crossing)

  bridged(mates, arc_start(crossing, way), arc_start(crossing, way) + 1)
}

pub spec fn smoothed(mates: [Int], crossing: Int, way: Smoothing) -> [Int] {
  opaque

  require can_smooth(mates, crossing)
  claim result.size == mates.size and are_mates(result)
  claim every end in 0..mates.size {
    (result[end] == end) == (end / 4 == crossing or mates[end] == end)
  }

  end = arc_start(crossing, way) + 2
  bridged(half_smoothed(mates, crossing, way), end, across(way, end))
}

// How many loops a smoothing closes.
pub spec fn closed(mates: [Int], crossing: Int, way: Smoothing) -> Int {
  opaque

  require can_smooth(mates, crossing)
  claim 0 <= result <= 2

  end = arc_start(crossing, way)
  Int(mates[end] == end + 1)
    + Int(half_smoothed(mates, crossing, way)[end + 2] == across(way, end + 2))
}

pub proof fn smoothing_first(mates: [Int], unders: [Under], order: [Int], way: Smoothing) {
  require is_left(mates, unders, order), order.size > 0
  claim can_smooth(mates, order[0]) and is_left(smoothed(mates, order[0], way), unders, order[1..])
  claim if order.size == 1 { closed(mates, order[0], way) >= 1 }
}

// If one smoothing closes two loops, the other closes only one.
pub proof fn three_loops_at_most(mates: [Int], crossing: Int) {
  require can_smooth(mates, crossing)
  claim closed(mates, crossing, :first_to_second) + closed(mates, crossing, :second_to_third) <= 3
}

// The coefficient of A^power, by Kauffman's rule for each crossing in turn, with a factor for each
// loop that's closed and `extra` more.
pub spec fn by_rule(mates: [Int], unders: [Under], order: [Int], extra: Int, power: Int) -> Int {
  decreases order.size

  at = order.first() else return loop_factor(extra, power)
  if not (can_smooth(mates, at) and at < unders.size) { return 0 }
  by_rule(
    smoothed(mates, at, :first_to_second),
    unders,
    order[1..],
    extra + closed(mates, at, :first_to_second),
    power - worth(:first_to_second, unders[at]),
  )
    + by_rule(
      smoothed(mates, at, :second_to_third),
      unders,
      order[1..],
      extra + closed(mates, at, :second_to_third),
      power - worth(:second_to_third, unders[at]),
    )
}

pub proof fn one_more_loop(mates: [Int], unders: [Under], order: [Int], extra: Int, power: Int) {
  require is_left(mates, unders, order), extra >= if order.is_empty() { 0 } else { -1 }
  claim by_rule(mates, unders, order, extra + 1, power)
    == 0
      - by_rule(mates, unders, order, extra, power - 2)
      - by_rule(mates, unders, order, extra, power + 2)
  decreases order.size

  if order.first() is some(at) {
    smoothing_first(mates, unders, order, :first_to_second)
    one_more_loop(
      smoothed(mates, at, :first_to_second),
      unders,
      order[1..],
      extra + closed(mates, at, :first_to_second),
      power - worth(:first_to_second, unders[at]),
    )
    one_more_loop(
      smoothed(mates, at, :second_to_third),
      unders,
      order[1..],
      extra + closed(mates, at, :second_to_third),
      power - worth(:second_to_third, unders[at]),
    )
  }
}

pub proof fn rule_gives_the_bracket(mates: [Int], unders: [Under], order: [Int], power: Int) {
  require is_left(mates, unders, order), order.size == unders.size, sphere.is_complete(mates)
  claim by_rule(mates, unders, order, -1, power) == kauffman.coefficient(mates, unders, power)

  prove every at in 0..unders.size { order.has(at) } by { prove mates[4 * at] != 4 * at }

  rule_gives_the_sum(mates, unders, order, kauffman.unsmoothed(unders), -1, power)
}

// A crossing that has been taken out leaves two arcs with no strands, which count as loops.
proof fn rule_gives_the_sum(
  mates: [Int],
  unders: [Under],
  order: [Int],
  state: [Smoothing?],
  extra: Int,
  power: Int,
) {
  require is_left(mates, unders, order), state.size == unders.size
  require every at in 0..state.size { (state[at] is none) == order.has(at) }
  claim sum_of_states(mates, unders, state, state.size, extra, power)
    == by_rule(mates, unders, order, extra + 2 * (state.size - order.size), power)
  decreases order.size

  if order.first() is some(at) {
    any_crossing_first(mates, unders, state, state.size, extra, power, at)

    one = state.with_item_at(at, :first_to_second)
    taking_out(
      mates,
      unders,
      one,
      state.size,
      extra,
      power - worth(:first_to_second, unders[at]),
      at,
      :first_to_second,
    )
    rule_gives_the_sum(
      smoothed(mates, at, :first_to_second),
      unders,
      order[1..],
      one,
      extra + closed(mates, at, :first_to_second) - 2,
      power - worth(:first_to_second, unders[at]),
    )

    two = state.with_item_at(at, :second_to_third)
    taking_out(
      mates,
      unders,
      two,
      state.size,
      extra,
      power - worth(:second_to_third, unders[at]),
      at,
      :second_to_third,
    )
    rule_gives_the_sum(
      smoothed(mates, at, :second_to_third),
      unders,
      order[1..],
      two,
      extra + closed(mates, at, :second_to_third) - 2,
      power - worth(:second_to_third, unders[at]),
    )
  } else {
    nothing_to_choose(mates, unders, state, state.size, extra, power)
    only_arcs(mates, state)
  }
}

proof fn nothing_to_choose(
  mates: [Int],
  unders: [Under],
  state: [Smoothing?],
  count: Int,
  extra: Int,
  power: Int,
) {
  require are_links(mates, 4 * state.size), unders.size == state.size, 0 <= count <= state.size
  require every way in state { way is not none }
  claim sum_of_states(mates, unders, state, count, extra, power)
    == loop_factor(groups.count(loops(mates, state)) + extra, power)
  decreases count

  if count > 0 {
    nothing_to_choose(mates, unders, state, count - 1, extra, power)
  }
}

proof fn any_crossing_first(
  mates: [Int],
  unders: [Under],
  state: [Smoothing?],
  count: Int,
  extra: Int,
  power: Int,
  at: Int,
) {
  require are_links(mates, 4 * state.size),
    unders.size == state.size,
    0 <= at < count <= state.size,
    state[at] is none
  claim sum_of_states(mates, unders, state, count, extra, power)
    == sum_of_states(
      mates,
      unders,
      state.with_item_at(at, :first_to_second),
      count,
      extra,
      power - worth(:first_to_second, unders[at]),
    )
      + sum_of_states(
        mates,
        unders,
        state.with_item_at(at, :second_to_third),
        count,
        extra,
        power - worth(:second_to_third, unders[at]),
      )
  decreases count

  last = count - 1
  if at < last and state[last] is none {
    any_crossing_first(
      mates,
      unders,
      state.with_item_at(last, :first_to_second),
      last,
      extra,
      power - worth(:first_to_second, unders[last]),
      at,
    )
    any_crossing_first(
      mates,
      unders,
      state.with_item_at(last, :second_to_third),
      last,
      extra,
      power - worth(:second_to_third, unders[last]),
      at,
    )
  } else if at < last {
    any_crossing_first(mates, unders, state, last, extra, power, at)
  }
}

proof fn taking_out(
  mates: [Int],
  unders: [Under],
  state: [Smoothing?],
  count: Int,
  extra: Int,
  power: Int,
  at: Int,
  way: Smoothing,
) {
  require can_smooth(mates, at),
    mates.size == 4 * state.size,
    unders.size == state.size,
    0 <= count <= state.size,
    state[at] == way
  claim sum_of_states(mates, unders, state, count, extra, power) == sum_of_states(
    smoothed(mates, at, way),
    unders,
    state,
    count,
    extra + closed(mates, at, way) - 2,
    power,
  )
  decreases count

  last = count - 1
  if count == 0 {
    smoothing_loops(mates, state, at, way)
  } else if state[last] is none {
    taking_out(
      mates,
      unders,
      state.with_item_at(last, :first_to_second),
      last,
      extra,
      power - worth(:first_to_second, unders[last]),
      at,
      way,
    )
    taking_out(
      mates,
      unders,
      state.with_item_at(last, :second_to_third),
      last,
      extra,
      power - worth(:second_to_third, unders[last]),
      at,
      way,
    )
  } else {
    taking_out(mates, unders, state, last, extra, power, at, way)
  }
}

proof fn smoothing_loops(mates: [Int], state: [Smoothing?], at: Int, way: Smoothing) {
  require can_smooth(mates, at), mates.size == 4 * state.size, state[at] == way
  claim groups.count(loops(mates, state))
    == groups.count(loops(smoothed(mates, at, way), state)) + closed(mates, at, way) - 2

  end = arc_start(at, way)
  bridging_loops(mates, arcs(state), end, end + 1)
  bridging_loops(half_smoothed(mates, at, way), arcs(state), end + 2, across(way, end + 2))
}

// These two ends make up one of the groups.
spec fn is_pair(leaders: [Int], a: Int, b: Int) -> Bool {
  groups.is_grouping(leaders)
    and 0 <= a < leaders.size
    and 0 <= b < leaders.size
    and leaders[a] == min(a, b)
    and every end in 0..leaders.size { (leaders[end] == min(a, b)) == (end == a or end == b) }
}

// Bridging an arc's ends parts it from its loop, unless it was all of that loop.
proof fn bridging_loops(mates: [Int], start: [Int], a: Int, b: Int) {
  require can_bridge(mates, a, b), start.size == mates.size, is_pair(start, a, b)
  claim groups.count(groups.linked(start, mates, mates.size))
    == groups.count(groups.linked(start, bridged(mates, a, b), mates.size)) - Int(mates[a] != b)

  (size, after) = (mates.size, bridged(mates, a, b))
  (was, now) = (groups.linked(start, mates, size), groups.linked(start, after, size))
  groups.ties_enough(start, mates, size)
  groups.ties_enough(start, after, size)
  groups.tying(now, a, mates[a])
  prove was[a] == was[b] and now[a] == now[b]
  prove mates[a] == b or now[mates[a]] == now[mates[b]]

  is_on_arc = range_list(0, size).map(end => Int(end == a or end == b))
  groups.ties_no_more(start, after, size, is_on_arc)
  prove (now[a] == now[mates[a]]) == (mates[a] == b)

  groups.ties_no_more(start, after, size, was)
  groups.ties_no_more(start, mates, size, tied(now, a, mates[a]))
  groups.same_groups(was, tied(now, a, mates[a]))
}

proof fn only_arcs(mates: [Int], state: [Smoothing?]) {
  require mates.size == 4 * state.size, every end in 0..mates.size { mates[end] == end }
  claim groups.count(loops(mates, state)) == 2 * state.size

  groups.ties_enough(arcs(state), mates, mates.size)
  groups.ties_no_more(arcs(state), mates, mates.size, arcs(state))
  two_arcs_each(state, state.size)
}

proof fn two_arcs_each(state: [Smoothing?], count: Int) {
  require 0 <= count <= state.size
  claim range_list(0, 4 * count).count(end => arcs(state)[end] == end) == 2 * count
  decreases count

  if count > 0 {
    two_arcs_each(state, count - 1)
    first = 4 * count - 4
    range_list_join(0, first, first + 4)
    prove range_list(first, first + 4) == [first, first + 1, first + 2, first + 3]
  }
}
