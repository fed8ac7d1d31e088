// The definition of the Kauffman bracket, as a sum over all the ways to smooth the crossings. It's
// only for claims, and shares no code with the calculation that it judges.
import ./crossing { Under }
import ./groups { are_links }

// A smoothing replaces a crossing with two arcs. One joins the first end to the second and the
// third to the fourth, and the other joins the second to the third and the fourth to the first.
pub type Smoothing = first_to_second | second_to_third

// A smoothing is worth A if it joins each end that passes underneath to the next one
// counterclockwise, and else 1/A.
pub spec fn worth(way: Smoothing, under: Under) -> Int {
  if (way is :first_to_second) == (under is :first_and_third) { 1 } else { -1 }
}

// The end that an arc joins to this one.
pub spec fn across(way: Smoothing?, end: Int) -> Int {
  if way is some(:second_to_third) { end + 3 - 2 * (end % 4) } else { end + 1 - 2 * (end % 2) }
}

// Groups the two ends of each arc. A state has each crossing's smoothing, if it has been chosen.
pub spec fn arcs(state: [Smoothing?]) -> [Int] {
  opaque

  claim are_links(result, 4 * state.size)
  claim every end in 0..result.size { result[end] == min(end, across(state[end / 4], end)) }

  range_list(0, 4 * state.size).map(end => min(end, across(state[end / 4], end)))
}

// Groups the ends that strands and arcs connect into one loop.
pub spec fn loops(mates: [Int], state: [Smoothing?]) -> [Int] {
  opaque

  require are_links(mates, 4 * state.size)
  claim result.size == mates.size

  groups.linked(arcs(state), mates, mates.size)
}

// The coefficient of A^power in (-A^2 - A^-2)^count.
pub spec fn loop_factor(count: Int, power: Int) -> Int {
  decreases max(count, 0)

  if count <= 0 { return Int(power == 0) }
  0 - loop_factor(count - 1, power - 2) - loop_factor(count - 1, power + 2)
}

// Chooses both smoothings in turn for each of the first `count` crossings that has none yet. Each
// state adds what its smoothings are worth, with a factor for each loop and `extra` more.
pub spec fn sum_of_states(
  mates: [Int],
  unders: [Under],
  state: [Smoothing?],
  count: Int,
  extra: Int,
  power: Int,
) -> Int {
  require are_links(mates, 4 * state.size)
    and unders.size == state.size
    and 0 <= count <= state.size
  decreases count

  if count == 0 {
    return loop_factor(groups.count(loops(mates, state)) + extra, power)
  }

  at = count - 1
  if state[at] is not none { return sum_of_states(mates, unders, state, at, extra, power) }
  sum_of_states(
    mates,
    unders,
    state.with_item_at(at, :first_to_second),
    at,
    extra,
    power - worth(:first_to_second, unders[at]),
  )
    + sum_of_states(
      mates,
      unders,
      state.with_item_at(at, :second_to_third),
      at,
      extra,
      power - worth(:second_to_third, unders[at]),
    )
}

// The coefficient of A^power in the bracket. One loop has no factor, so a plain circle's is 1.
pub spec fn coefficient(mates: [Int], unders: [Under], power: Int) -> Int {
  opaque

  require are_links(mates, 4 * unders.size)

  sum_of_states(mates, unders, unsmoothed(unders), unders.size, -1, power)
}

pub spec fn unsmoothed(unders: [Under]) -> [Smoothing?] { unders.map(_ => none) }
