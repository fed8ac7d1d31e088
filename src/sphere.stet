// What it means to be drawn on a sphere, by Euler's formula. It's only for claims, and shares no
// code with the check that it judges.
//
// A diagram is given as its mates. Each crossing has four ends in a row, counterclockwise, and each
// end names the other end of its strand, or itself if it's loose.
import ./groups { agree, are_links, is_grouping, tied }

pub spec fn are_mates(mates: [Int]) -> Bool {
  mates.size % 4 == 0
    and are_links(mates, mates.size)
    and every end in 0..mates.size { mates[mates[end]] == end }
}

pub spec fn is_complete(mates: [Int]) -> Bool {
  every end in 0..mates.size { mates[end] != end }
}

// The next end counterclockwise around the same crossing.
pub spec fn next_around(end: Int) -> Int {
  if end % 4 == 3 { end - 3 } else { end + 1 }
}

// To walk around a region, follow a strand and then turn to the next end. This is each end's step.
pub spec fn steps(mates: [Int]) -> [Int] {
  opaque

  require are_mates(mates)
  claim are_links(result, mates.size)
  claim every end in 0..mates.size { result[end] == next_around(mates[end]) }

  mates.map(mate => next_around(mate))
}

// Groups the ends that are on one such walk.
pub spec fn regions(mates: [Int]) -> [Int] {
  opaque

  require are_mates(mates)
  claim result.size == mates.size

  groups.linked(range_list(0, mates.size), steps(mates), mates.size)
}

// Groups the ends that crossings and strands connect.
pub spec fn pieces(mates: [Int]) -> [Int] {
  opaque

  require are_mates(mates)
  claim result.size == mates.size

  groups.linked(groups.fours(mates.size), mates, mates.size)
}

// On a sphere, each piece has crossings - strands + regions = 2. A complete diagram has twice as
// many strands as crossings.
pub spec fn is_drawing(mates: [Int]) -> Bool {
  are_mates(mates)
    and is_complete(mates)
    and groups.count(regions(mates)) - mates.size / 4 == 2 * groups.count(pieces(mates))
}

// `whole` has all the crossings and strands of `mates`, and perhaps more.
pub spec fn is_part(mates: [Int], whole: [Int]) -> Bool {
  mates.size <= whole.size
    and every end in 0..mates.size { mates[end] == end or mates[end] == whole[end] }
}

pub spec fn can_join(mates: [Int], a: Int, b: Int) -> Bool {
  are_mates(mates)
    and 0 <= a < mates.size
    and 0 <= b < mates.size
    and a != b
    and mates[a] == a
    and mates[b] == b
}

// Draws a strand between two loose ends.
pub spec fn joined(mates: [Int], a: Int, b: Int) -> [Int] {
  opaque

  require can_join(mates, a, b)
  claim result.size == mates.size and are_mates(result)
  claim every end in 0..mates.size {
    result[end] == if end == a { b } else if end == b { a } else { mates[end] }
  }

  mates.with_item_at(a, b).with_item_at(b, a)
}

pub proof fn about_regions(mates: [Int]) {
  require are_mates(mates)
  claim is_grouping(regions(mates)) and agree(regions(mates), steps(mates))

  groups.ties_enough(range_list(0, mates.size), steps(mates), mates.size)
}

pub proof fn about_pieces(mates: [Int]) {
  require are_mates(mates)
  claim is_grouping(pieces(mates))
    and agree(pieces(mates), mates)
    and agree(pieces(mates), groups.fours(mates.size))

  groups.ties_enough(groups.fours(mates.size), mates, mates.size)
}

pub proof fn same_in_regions(mates: [Int], values: [Int]) {
  require are_mates(mates), agree(values, steps(mates))
  claim agree(values, regions(mates))

  groups.ties_no_more(range_list(0, mates.size), steps(mates), mates.size, values)
}

pub proof fn same_in_pieces(mates: [Int], values: [Int]) {
  require are_mates(mates), agree(values, mates), agree(values, groups.fours(mates.size))
  claim agree(values, pieces(mates))

  groups.ties_no_more(groups.fours(mates.size), mates, mates.size, values)
}

pub proof fn regions_are_in_pieces(mates: [Int]) {
  require are_mates(mates)
  claim agree(pieces(mates), regions(mates))

  about_pieces(mates)

  same_in_regions(mates, pieces(mates))
}

// A set of ends that no step leaves is made of whole regions.
pub proof fn closed_to_steps(mates: [Int], is_inside: [Bool]) {
  require are_mates(mates), is_inside.size == mates.size
  require every end in 0..mates.size {
    if is_inside[end] { is_inside[steps(mates)[end]] }
  }

  claim every end in 0..mates.size { is_inside.get(regions(mates)[end]) == is_inside[end] }

  back = range_list(0, mates.size).map(end => mates[if end % 4 == 0 { end + 3 } else { end - 1 }])
  values = is_inside.map(is_in => Int(is_in))
  groups.level_on_cycles(steps(mates), back, values)
  same_in_regions(mates, values)
}

pub proof fn joining_pieces(mates: [Int], a: Int, b: Int) {
  require can_join(mates, a, b)
  claim pieces(joined(mates, a, b)) == tied(pieces(mates), a, b)

  after = joined(mates, a, b)
  merged = tied(pieces(mates), a, b)
  about_pieces(mates)
  about_pieces(after)
  same_in_pieces(after, merged)
  same_in_pieces(mates, pieces(after))
}

// A strand between two regions merges them. One within a region leaves parts that make it up.
pub proof fn joining_regions(mates: [Int], a: Int, b: Int) {
  require can_join(mates, a, b)
  claim if regions(mates)[a] == regions(mates)[b] {
    regions(mates) == tied(regions(joined(mates, a, b)), a, b)
  } else {
    regions(joined(mates, a, b)) == tied(regions(mates), a, b)
  }

  after = joined(mates, a, b)
  about_regions(mates)
  about_regions(after)
  if regions(mates)[a] == regions(mates)[b] {
    swapping_steps(after, mates, a, b)
  } else {
    is_inside = range_list(0, mates.size).map(
      end => regions(mates)[end] == regions(mates)[a] and regions(after)[end] == regions(after)[b]
    )
    if regions(after)[a] != regions(after)[b] {
      closed_to_steps(mates, is_inside)
      prove is_inside[steps(mates)[a]]
    }

    swapping_steps(mates, after, a, b)
  }
}

// If two ends swap their steps and are then in one region, that's their two regions merged.
proof fn swapping_steps(before: [Int], after: [Int], a: Int, b: Int) {
  require are_mates(before),
    are_mates(after),
    before.size == after.size,
    0 <= a < after.size,
    0 <= b < after.size
  require every end in 0..after.size {
    after[end] == before[if end == a { b } else if end == b { a } else { end }]
  }

  require regions(after)[a] == regions(after)[b]
  claim regions(after) == tied(regions(before), a, b)

  merged = tied(regions(before), a, b)
  about_regions(before)
  about_regions(after)
  prove steps(after)[a] == steps(before)[b] and steps(after)[b] == steps(before)[a]
  prove every end in 0..after.size {
    end == a or end == b or steps(after)[end] == steps(before)[end]
  }

  same_in_regions(after, merged)
  same_in_regions(before, regions(after))
}
