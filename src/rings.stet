// The loose ends of each region, linked in a ring in their order around it.
import ./euler { loose_in }
import ./groups
import ./sphere { are_mates, can_join, joined, regions, steps }
import ./wiring { End, opposite, turned }

pub type Obstacle = different_regions | odd_loose_ends

pub type Rings { next: List<End>, previous: List<End>, pub readonly drawn: ProofOnly<Drawn> }
  claim are_rings(@next, @previous, @drawn)

// The strands that have been drawn, and the loose end that a walk from each end comes to first. In
// a closed region, `ahead` is some end that isn't loose.
pub spec data Drawn { mates: List<Int>, ahead: List<Int> }

spec fn are_rings(next: [Int], previous: [Int], drawn: Drawn) -> Bool {
  size = drawn.mates.size
  are_mates(drawn.mates)
    and groups.are_links(next, size)
    and groups.are_links(previous, size)
    and groups.are_links(drawn.ahead, size)
    and every end in 0..size {
      if drawn.mates[end] == end {
        drawn.ahead[end] == end and next[end] == drawn.ahead[steps(drawn.mates)[end]]
      } else {
        drawn.ahead[end] == drawn.ahead[steps(drawn.mates)[end]]
      }
    }
    and every end in 0..size {
      if drawn.mates[end] == end {
        drawn.mates[next[end]] == next[end]
          and previous[next[end]] == end
          and drawn.mates[previous[end]] == previous[end]
          and next[previous[end]] == end
      }
    }
}

// With no strands drawn, each crossing has one region, which all four of its ends reach into.
pub fn Rings.new(end_count: Size) -> Rings {
  proved require end_count % 4 == 0
  claim result.drawn.mates == range_list(0, end_count)

  Rings {
    next: List.filled_by(end_count, end => turned(end)),
    previous: List.filled_by(end_count, end => turned(opposite(end))),
    drawn: proof_only(Drawn { mates: range_list(0, end_count), ahead: range_list(0, end_count) }),
  }
}

pub fn Rings.obstacle(self, first: End, second: End) -> Obstacle? {
  proved require can_join(@drawn.mates, first, second)
  spec mates = @drawn.mates
  spec after = joined(@drawn.mates, first, second)
  claim (result == :different_regions) == (regions(mates)[first] != regions(mates)[second])
  claim if result != :different_regions {
    regions(after)[first] != regions(after)[second]
      and (result is none) == (loose_in(after, regions(after), regions(after)[second]) % 2 == 0)
  }

  proof next_is_in_region(self, first)
  var end = @next[first], ends_between = 0
  spec var is_passed = range_list(0, mates.size).map(_ => false)
  while end != second {
    invariant is_walk(self, first, second, is_passed, end)
      and ends_between == is_passed.count(each => each)

    if end == first {
      proof came_back(self, first, second, is_passed)
      return :different_regions
    }

    proof walks_on(self, first, second, is_passed, end)
    spec is_passed = is_passed.with_item_at(end, true)
    ends_between += 1
    end = @next[end]
  }

  proof arrived(self, first, second, is_passed)
  if ends_between % 2 == 1 { :odd_loose_ends } else { none }
}

// Swapping what follows the two ends splits their ring if they share one, and else merges the two.
pub fn Rings.join(edit self, first: End, second: End) {
  proved require can_join(@drawn.mates, first, second)
  claim @drawn.mates == joined(old @drawn.mates, first, second)

  (after_first, after_second) = (@next[first], @next[second])
  link(edit @next, edit @previous, first, after_second)
  link(edit @next, edit @previous, second, after_first)
  for end in [first, second] { link(edit @next, edit @previous, @previous[end], @next[end]) }
  @drawn = proof_only(drawn_with(old self, first, second))
}

fn link(edit next: List<End>, edit previous: List<End>, from: End, to: End) {
  next[from] = to
  previous[to] = from
}

// A walk that came to one end of the new strand now goes on from its other end.
spec fn drawn_with(rings: Rings, a: Int, b: Int) -> Drawn {
  require can_join(rings.drawn.mates, a, b)

  Drawn {
    mates: joined(rings.drawn.mates, a, b),
    ahead: rings.drawn.ahead.map(end => if end == a {
      beyond(rings.next, a, b)
    } else if end == b {
      beyond(rings.next, b, a)
    } else {
      end
    }),
  }
}

spec fn beyond(next: [Int], near: Int, far: Int) -> Int {
  require 0 <= near < next.size and 0 <= far < next.size

  found = if next[far] == far { next[near] } else { next[far] }
  if found == near or found == far { min(near, far) } else { found }
}

// A walk along the ring from `first` has passed these ends, and has come to `end`.
spec fn is_walk(rings: Rings, first: Int, second: Int, is_passed: [Bool], end: Int) -> Bool {
  mates = rings.drawn.mates
  can_join(mates, first, second)
    and is_passed.size == mates.size
    and 0 <= end < mates.size
    and mates[end] == end
    and regions(mates)[end] == regions(mates)[first]
    and not (is_passed[first] or is_passed[second] or is_passed[end])
    and (is_passed[rings.next[first]] or rings.next[first] == end)
    and (is_passed[rings.previous[end]] or rings.previous[end] == first)
    and every each in 0..mates.size {
      if is_passed[each] {
        mates[each] == each
          and regions(mates)[each] == regions(mates)[first]
          and (is_passed[rings.next[each]] or rings.next[each] == end)
          and (is_passed[rings.previous[each]] or rings.previous[each] == first)
      }
    }
}

proof fn next_is_in_region(rings: Rings, end: Int) {
  require 0 <= end < rings.drawn.mates.size, rings.drawn.mates[end] == end
  claim regions(rings.drawn.mates)[rings.next[end]] == regions(rings.drawn.mates)[end]

  (mates, found) = (rings.drawn.mates, rings.next[end])
  sphere.about_regions(mates)

  // If it weren't, the ends that lead to it from other regions would make up a region with `end`.
  is_stray = range_list(0, mates.size)
    .map(each => rings.drawn.ahead[each] == found and regions(mates)[each] != regions(mates)[found])
  sphere.closed_to_steps(mates, is_stray)
}

proof fn walks_on(rings: Rings, first: Int, second: Int, is_passed: [Bool], end: Int) {
  require is_walk(rings, first, second, is_passed, end), end != first, end != second
  claim is_walk(rings, first, second, is_passed.with_item_at(end, true), rings.next[end])

  next_is_in_region(rings, end)
}

proof fn came_back(rings: Rings, first: Int, second: Int, is_passed: [Bool]) {
  require is_walk(rings, first, second, is_passed, first)
  claim regions(rings.drawn.mates)[first] != regions(rings.drawn.mates)[second]

  is_inside = rings.drawn.ahead.map(end => end == first or is_passed.get(end) == true)
  sphere.closed_to_steps(rings.drawn.mates, is_inside)
}

// The ends that were passed are the loose ends on one side of the new strand.
proof fn arrived(rings: Rings, first: Int, second: Int, is_passed: [Bool]) {
  require is_walk(rings, first, second, is_passed, second)

  spec mates = rings.drawn.mates
  spec after = joined(rings.drawn.mates, first, second)
  claim regions(after)[first] != regions(after)[second]
  claim loose_in(after, regions(after), regions(after)[second]) == is_passed.count(each => each)

  is_inside = rings.drawn.ahead.map(end => end == second or is_passed.get(end) == true)
  prove steps(after)[second] == steps(mates)[first]

  sphere.closed_to_steps(after, is_inside)
  sphere.joining_regions(mates, first, second)
  prove every end in 0..mates.size {
    is_passed[end] == (after[end] == end and regions(after)[end] == regions(after)[second])
  }
}
