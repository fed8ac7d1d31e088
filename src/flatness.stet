// Decides whether a diagram, complete or not, can belong to a drawing on a sphere.
//
// It draws the strands one at a time. A strand between two separate pieces can always be drawn.
// Within a piece, its ends have to reach into the same region, which it then cuts in two. Each half
// has to be left with an even number of loose ends, since they can only be joined in pairs, and a
// crossing that's added later brings four more.
import graph { UnionFind }
import ./wiring { End, Wiring, crossing_of, opposite, turned }

pub type Obstacle = different_regions | odd_loose_ends

// A strand that can't be drawn along with those that were drawn before it.
pub data Blocked { first: End, second: End, obstacle: Obstacle }

// The strands are drawn in the order of their second ends, and one that's blocked is left out.
pub fn blocked_strands(wiring: Wiring) -> List<Blocked> {
  var blocked = List<Blocked>(), pieces = UnionFind.new(), rings = Rings.new(wiring.mates.size)
  for second, first in wiring.mates {
    if first >= second { continue }
    joins_pieces = pieces.union(crossing_of(first), crossing_of(second))
    if not joins_pieces and rings.obstacle(first, second) is some(obstacle) {
      blocked.push(Blocked { first, second, obstacle })
    } else {
      rings.join(first, second)
    }
  }

  blocked
}

pub fn is_flat(wiring: Wiring) -> Bool { blocked_strands(wiring).is_empty() }

pub fn is_finished(wiring: Wiring) -> Bool {
  wiring.crossing_count() > 0 and not wiring.has_loose_end() and is_flat(wiring)
}

// A mistake often shows only at a later crossing. This returns each crossing that could be the only
// one at fault, because the rest are flat without it.
pub fn suspects(wiring: Wiring) -> List<Size> {
  if is_flat(wiring) { [] } else { suspects_among(wiring, 0, wiring.crossing_count()) }
}

// If it doesn't help to take out a whole range of crossings, it won't help to take out one of them.
fn suspects_among(wiring: Wiring, from: Size, to: Size) -> List<Size> {
  if not is_flat(wiring.cut(end => from <= crossing_of(end) < to)) { return [] }
  if to - from == 1 { return [from] }
  middle = (from + to) / 2
  suspects_among(wiring, from, middle) + suspects_among(wiring, middle, to)
}

// The loose ends of each region, linked in a ring in their order around it.
type Rings { next: List<End>, previous: List<End> }

// With no strands drawn, each crossing has one region, which all four of its ends reach into.
fn Rings.new(end_count: Size) -> Rings {
  Rings {
    next: List.filled_by(end_count, end => turned(end)),
    previous: List.filled_by(end_count, end => turned(opposite(end))),
  }
}

fn Rings.obstacle(self, first: End, second: End) -> Obstacle? {
  var end = @next[first], ends_between = 0
  while end != second {
    if end == first { return :different_regions }
    ends_between += 1
    end = @next[end]
  }

  if ends_between % 2 == 1 { :odd_loose_ends } else { none }
}

// Swapping what follows the two ends splits their ring if they share one, and else merges the two.
fn Rings.join(edit self, first: End, second: End) {
  (after_first, after_second) = (@next[first], @next[second])
  @link(first, after_second)
  @link(second, after_first)
  for end in [first, second] { @link(@previous[end], @next[end]) }
}

fn Rings.link(edit self, from: End, to: End) {
  @next[from] = to
  @previous[to] = from
}
