// The proof that every part of a drawing is sound: it fits Euler's formula, and has an even number
// of loose ends in each region. None of this is built.
import ./groups { agree, is_grouping, tied }
import ./sphere { are_mates, can_join, is_part, joined, pieces, regions }

// How far a diagram falls short of Euler's formula, doubled so that it can count strands by ends.
pub spec fn shortfall(mates: [Int]) -> Int {
  opaque

  require are_mates(mates)

  4 * groups.count(pieces(mates))
    - 2 * (mates.size / 4)
    + joined_ends(mates)
    - 2 * groups.count(regions(mates))
}

spec fn joined_ends(mates: [Int]) -> Int {
  range_list(0, mates.size).count(end => mates[end] != end)
}

// Counts the loose ends in one group.
pub spec fn loose_in(mates: [Int], leaders: [Int], leader: Int) -> Int {
  opaque

  range_list(0, mates.size).count(end => mates[end] == end and leaders.get(end) == leader)
}

pub spec fn is_even(mates: [Int], leaders: [Int]) -> Bool {
  every leader in 0..mates.size { loose_in(mates, leaders, leader) % 2 == 0 }
}

pub spec fn is_sound(mates: [Int]) -> Bool {
  are_mates(mates) and shortfall(mates) == 0 and is_even(mates, regions(mates))
}

pub proof fn drawings_are_sound(mates: [Int]) {
  require are_mates(mates), sphere.is_complete(mates)
  claim is_sound(mates) == sphere.is_drawing(mates)

  prove joined_ends(mates) == mates.size
}

pub proof fn loose_after_joining(mates: [Int], a: Int, b: Int, leaders: [Int], leader: Int) {
  require can_join(mates, a, b), leaders.size == mates.size
  claim loose_in(joined(mates, a, b), leaders, leader)
    == loose_in(mates, leaders, leader) - Int(leaders[a] == leader) - Int(leaders[b] == leader)

  (ends, after) = (range_list(0, mates.size), joined(mates, a, b))
  count_differs_at(
    ends,
    a,
    end => mates[end] == end and leaders.get(end) == leader,
    end => end != a and mates[end] == end and leaders.get(end) == leader,
  )
  count_differs_at(
    ends,
    b,
    end => end != a and mates[end] == end and leaders.get(end) == leader,
    end => after[end] == end and leaders.get(end) == leader,
  )
}

pub proof fn loose_after_tying(mates: [Int], a: Int, b: Int, leaders: [Int], leader: Int) {
  require leaders.size == mates.size, 0 <= a < mates.size, 0 <= b < mates.size
  claim loose_in(mates, tied(leaders, a, b), leader)
    == if leaders[a] == leaders[b] or (leader != leaders[a] and leader != leaders[b]) {
      loose_in(mates, leaders, leader)
    } else if leader == min(leaders[a], leaders[b]) {
      loose_in(mates, leaders, leaders[a]) + loose_in(mates, leaders, leaders[b])
    } else {
      0
    }
}

// A strand that merges two even groups leaves an even one.
pub proof fn merging_stays_even(mates: [Int], a: Int, b: Int, leaders: [Int]) {
  require can_join(mates, a, b),
    leaders.size == mates.size,
    is_grouping(leaders),
    is_even(mates, leaders)
  claim is_even(joined(mates, a, b), tied(leaders, a, b))

  prove every leader in 0..mates.size {
    loose_in(joined(mates, a, b), tied(leaders, a, b), leader) % 2 == 0
  } by {
    loose_after_joining(mates, a, b, tied(leaders, a, b), leader)
    loose_after_tying(mates, a, b, leaders, leader)
  }
}

pub proof fn shortfall_after_joining(mates: [Int], a: Int, b: Int) {
  require can_join(mates, a, b)
  claim shortfall(joined(mates, a, b)) - shortfall(mates)
    == if pieces(mates)[a] != pieces(mates)[b] {
      0
    } else if regions(mates)[a] != regions(mates)[b] {
      4
    } else if regions(joined(mates, a, b))[a] != regions(joined(mates, a, b))[b] {
      0
    } else {
      2
    }

  (ends, after) = (range_list(0, mates.size), joined(mates, a, b))
  count_differs_at(ends, a, end => mates[end] != end, end => end == a or mates[end] != end)
  count_differs_at(ends, b, end => end == a or mates[end] != end, end => after[end] != end)
  prove joined_ends(after) == joined_ends(mates) + 2
  sphere.about_pieces(mates)
  sphere.about_regions(mates)
  sphere.regions_are_in_pieces(mates)
  sphere.joining_pieces(mates, a, b)
  sphere.joining_regions(mates, a, b)
  groups.tying(pieces(mates), a, b)
  groups.tying(regions(mates), a, b)
  groups.tying(regions(after), a, b)
}

// Adds a crossing that has no strands.
spec fn grown(mates: [Int]) -> [Int] {
  opaque

  require are_mates(mates)
  claim result.size == mates.size + 4 and are_mates(result)
  claim every end in 0..result.size {
    result[end] == if end < mates.size { mates[end] } else { end }
  }

  mates + range_list(mates.size, mates.size + 4)
}

// Adds a group of four.
spec fn with_four(leaders: [Int]) -> [Int] {
  opaque

  claim result.size == leaders.size + 4
  claim every end in 0..result.size {
    result[end] == if end < leaders.size { leaders[end] } else { leaders.size }
  }

  leaders + [leaders.size, leaders.size, leaders.size, leaders.size]
}

proof fn growing_regions(mates: [Int]) {
  require are_mates(mates)
  claim regions(grown(mates)) == with_four(regions(mates))

  (size, after) = (mates.size, grown(mates))
  sphere.about_regions(after)
  sphere.same_in_regions(after, with_four(regions(mates)))
  sphere.same_in_regions(mates, regions(after)[..size])
}

proof fn growing_pieces(mates: [Int]) {
  require are_mates(mates)
  claim pieces(grown(mates)) == with_four(pieces(mates))

  (size, after) = (mates.size, grown(mates))
  sphere.about_pieces(mates)
  sphere.about_pieces(after)
  prove every end in 0..size { groups.fours(size + 4)[end] == groups.fours(size)[end] }
  sphere.same_in_pieces(after, with_four(pieces(mates)))
  sphere.same_in_pieces(mates, pieces(after)[..size])
}

proof fn growing_groups(mates: [Int], leaders: [Int]) {
  require are_mates(mates), leaders.size == mates.size, is_grouping(leaders)
  claim groups.count(with_four(leaders)) == groups.count(leaders) + 1
  claim is_even(grown(mates), with_four(leaders)) == is_even(mates, leaders)

  size = mates.size
  prove range_list(size, size + 4) == [size, size + 1, size + 2, size + 3]
  prove every leader in 0..size + 4 {
    loose_in(grown(mates), with_four(leaders), leader)
      == if leader < size {
        loose_in(mates, leaders, leader)
      } else if leader == size {
        4
      } else {
        0
      }
  } by {
    growing_loose(mates, leaders, leader)
  }
}

proof fn growing_loose(mates: [Int], leaders: [Int], leader: Int) {
  require are_mates(mates), leaders.size == mates.size, is_grouping(leaders)
  claim loose_in(grown(mates), with_four(leaders), leader)
    == if leader < mates.size {
      loose_in(mates, leaders, leader)
    } else if leader == mates.size {
      4
    } else {
      0
    }

  (size, after, more) = (mates.size, grown(mates), with_four(leaders))
  count_same(
    range_list(0, size),
    end => after[end] == end and more.get(end) == leader,
    end => mates[end] == end and leaders.get(end) == leader,
  )
  prove range_list(size, size + 4).count(end => after[end] == end and more.get(end) == leader)
    == if leader == size { 4 } else { 0 }
}

proof fn growing(mates: [Int]) {
  require are_mates(mates)
  claim shortfall(grown(mates)) == shortfall(mates)
  claim is_even(grown(mates), regions(grown(mates))) == is_even(mates, regions(mates))
  claim is_even(grown(mates), pieces(grown(mates))) == is_even(mates, pieces(mates))

  sphere.about_pieces(mates)
  sphere.about_regions(mates)
  growing_regions(mates)
  growing_pieces(mates)
  growing_groups(mates, regions(mates))
  growing_groups(mates, pieces(mates))
  range_list_join(0, mates.size, mates.size + 4)
  prove joined_ends(grown(mates)) == joined_ends(mates)
}

// Crossings that have no strands yet.
pub proof fn bare_crossings(mates: [Int]) {
  require are_mates(mates), every end in 0..mates.size { mates[end] == end }
  claim is_sound(mates) and is_even(mates, pieces(mates))
  decreases mates.size

  if mates.size > 0 {
    fewer = mates[..mates.size - 4]
    bare_crossings(fewer)
    growing(fewer)
  }
}

// Any diagram can be built up from bare crossings, one strand at a time.
proof fn any_diagram(mates: [Int]) {
  require are_mates(mates)
  claim shortfall(mates) >= 0 and is_even(mates, pieces(mates))
  decreases joined_ends(mates)

  if range_list(0, mates.size).first_where(end => mates[end] != end) is some(a) {
    b = mates[a]
    before = mates.with_item_at(a, a).with_item_at(b, b)
    any_diagram(before)
    shortfall_after_joining(before, a, b)
    sphere.about_pieces(before)
    sphere.joining_pieces(before, a, b)
    merging_stays_even(before, a, b, pieces(before))
  } else {
    bare_crossings(mates)
  }
}

// A piece has an even number of loose ends, so it can't have just one odd region. This adds up the
// piece's first `done` regions.
proof fn lone_region(mates: [Int], lone: Int, done: Int) {
  require are_mates(mates), 0 <= lone < mates.size, 0 <= done <= mates.size
  require every leader in 0..mates.size {
    if leader != lone and pieces(mates)[leader] == pieces(mates)[lone] {
      loose_in(mates, regions(mates), leader) % 2 == 0
    }
  }

  claim loose_before(mates, pieces(mates)[lone], done) % 2
    == if lone < done { loose_in(mates, regions(mates), lone) % 2 } else { 0 }
  decreases done

  sphere.regions_are_in_pieces(mates)
  if done > 0 {
    lone_region(mates, lone, done - 1)
    one_more_region(mates, pieces(mates)[lone], done - 1)
  }
}

spec fn loose_before(mates: [Int], piece: Int, done: Int) -> Int {
  require are_mates(mates)

  range_list(0, mates.size)
    .count(end => mates[end] == end and pieces(mates)[end] == piece and regions(mates)[end] < done)
}

proof fn one_more_region(mates: [Int], piece: Int, leader: Int) {
  require are_mates(mates), 0 <= leader < mates.size
  claim loose_before(mates, piece, leader + 1)
    == loose_before(mates, piece, leader)
      + if pieces(mates)[leader] == piece { loose_in(mates, regions(mates), leader) } else { 0 }

  sphere.regions_are_in_pieces(mates)
}

proof fn sound_without_strand(mates: [Int], a: Int, b: Int) {
  require can_join(mates, a, b), is_sound(joined(mates, a, b))
  claim is_sound(mates)

  (after, around) = (joined(mates, a, b), regions(mates))
  any_diagram(mates)
  shortfall_after_joining(mates, a, b)
  sphere.about_regions(after)
  sphere.regions_are_in_pieces(mates)
  sphere.joining_regions(mates, a, b)
  if around[a] == around[b] {
    prove every leader in 0..mates.size { loose_in(mates, around, leader) % 2 == 0 } by {
      loose_after_tying(after, a, b, regions(after), leader)
    }
  } else {
    prove every leader in 0..mates.size {
      leader == around[a] or leader == around[b] or loose_in(mates, around, leader) % 2 == 0
    } by {
      loose_after_joining(mates, a, b, regions(after), leader)
      loose_after_tying(mates, a, b, around, leader)
    }

    last_region(mates, around[a])
    last_region(mates, around[b])
  }
}

proof fn last_region(mates: [Int], lone: Int) {
  require are_mates(mates), 0 <= lone < mates.size
  require every leader in 0..mates.size {
    if leader != lone and pieces(mates)[leader] == pieces(mates)[lone] {
      loose_in(mates, regions(mates), leader) % 2 == 0
    }
  }

  claim loose_in(mates, regions(mates), lone) % 2 == 0

  any_diagram(mates)
  sphere.about_regions(mates)
  sphere.about_pieces(mates)
  lone_region(mates, lone, mates.size)
  prove loose_before(mates, pieces(mates)[lone], mates.size)
    == loose_in(mates, pieces(mates), pieces(mates)[lone])
}

pub proof fn parts_are_sound(mates: [Int], whole: [Int]) {
  require are_mates(mates), is_part(mates, whole), is_sound(whole)
  claim is_sound(mates)
  decreases (whole.size - mates.size, mates.size - joined_ends(mates))

  if mates.size < whole.size {
    parts_are_sound(grown(mates), whole)
    growing(mates)
  } else if range_list(0, mates.size).first_where(end => mates[end] != whole[end]) is some(a) {
    parts_are_sound(joined(mates, a, whole[a]), whole)
    sound_without_strand(mates, a, whole[a])
  } else {
    prove mates == whole
  }
}
