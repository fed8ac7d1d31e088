// Decides whether a diagram, complete or not, can belong to a drawing on a sphere.
//
// It draws the strands one at a time. A strand between two separate pieces can always be drawn.
// Within a piece, its ends have to reach into the same region, which it then cuts in two. Each half
// has to be left with an even number of loose ends, since they can only be joined in pairs, and a
// crossing that's added later brings four more.
//
// It's proved to agree with Euler's formula, which sphere.stet states.
import ./euler { is_sound }
import ./groups { Groups }
import ./rings { Obstacle, Rings }
import ./sphere
import ./wiring { End, Wiring, crossing_of }

// A strand that can't be drawn along with those that were drawn before it.
pub data Blocked { first: End, second: End, obstacle: Obstacle }

// The strands are drawn in the order of their second ends, and one that's blocked is left out.
pub fn blocked_strands(wiring: Wiring) -> List<Blocked> {
  claim result.is_empty() == is_sound(wiring.mates)

  var blocked = List<Blocked>()
  var pieces = Groups.in_fours(wiring.mates.size), drawing = Rings.new(wiring.mates.size)
  proof nothing_drawn(drawing.drawn.mates)
  for second, first in wiring.mates {
    invariant is_sound(drawing.drawn.mates) and pieces.leaders == sphere.pieces(drawing.drawn.mates)
    invariant is_drawn_up_to(drawing.drawn.mates, wiring.mates, second, blocked.is_empty())

    // A blocked strand makes a part of the diagram unsound, and so the whole of it.
    invariant blocked.is_empty() or not is_sound(wiring.mates)

    if first >= second { continue }
    proof drawing_a_strand(drawing.drawn.mates, first, second, wiring.mates)
    joins_pieces = pieces.tie(first, second)
    if not joins_pieces and drawing.obstacle(first, second) is some(obstacle) {
      blocked.push(Blocked { first, second, obstacle })
    } else {
      drawing.join(first, second)
    }
  }

  prove if blocked.is_empty() { drawing.drawn.mates == wiring.mates }
  blocked
}

// Only strands that end before `done` are drawn, and unless some were left out, all of those are.
spec fn is_drawn_up_to(drawn: [Int], mates: [Int], done: Int, has_all: Bool) -> Bool {
  drawn.size == mates.size and every end in 0..mates.size {
    if max(end, mates[end]) >= done {
      drawn[end] == end
    } else {
      drawn[end] == mates[end] or (drawn[end] == end and not has_all)
    }
  }
}

proof fn nothing_drawn(drawn: [Int]) {
  require drawn.size % 4 == 0, drawn == range_list(0, drawn.size)
  claim is_sound(drawn) and sphere.pieces(drawn) == groups.fours(drawn.size)

  euler.bare_crossings(drawn)
  sphere.about_pieces(drawn)
  sphere.same_in_pieces(drawn, groups.fours(drawn.size))
}

proof fn drawing_a_strand(drawn: [Int], a: Int, b: Int, whole: [Int]) {
  require is_sound(drawn), sphere.can_join(drawn, a, b)
  require sphere.are_mates(whole), sphere.is_part(drawn, whole), whole[b] == a

  spec after = sphere.joined(drawn, a, b)
  spec pieces = sphere.pieces(drawn)
  spec was = sphere.regions(drawn)
  spec now = sphere.regions(after)
  claim sphere.pieces(after) == groups.tied(pieces, a, b)
  claim if pieces[a] == pieces[b] { groups.tied(pieces, a, b) == pieces }
  claim is_sound(after)
    == (pieces[a] != pieces[b]
      or (was[a] == was[b] and now[a] != now[b] and euler.loose_in(after, now, now[b]) % 2 == 0))
  claim if is_sound(whole) { is_sound(after) }

  sphere.joining_pieces(drawn, a, b)
  sphere.joining_regions(drawn, a, b)
  sphere.about_regions(after)
  sphere.regions_are_in_pieces(drawn)
  euler.shortfall_after_joining(drawn, a, b)
  if is_sound(whole) { euler.parts_are_sound(after, whole) }
  if was[a] != was[b] {
    euler.merging_stays_even(drawn, a, b, was)
  } else if euler.loose_in(after, now, now[b]) % 2 == 0 {
    prove every leader in 0..drawn.size { euler.loose_in(after, now, leader) % 2 == 0 } by {
      euler.loose_after_joining(drawn, a, b, was, was[leader])
      euler.loose_after_joining(drawn, a, b, was, leader)
      euler.loose_after_tying(after, a, b, now, leader)
      euler.loose_after_tying(after, a, b, now, was[a])
    }
  }
}

pub fn is_flat(wiring: Wiring) -> Bool {
  claim result == is_sound(wiring.mates)

  blocked_strands(wiring).is_empty()
}

pub fn is_finished(wiring: Wiring) -> Bool {
  claim result == (wiring.mates.size > 0 and sphere.is_drawing(wiring.mates))

  prove if sphere.is_complete(wiring.mates) {
    is_sound(wiring.mates) == sphere.is_drawing(wiring.mates)
  } by {
    euler.drawings_are_sound(wiring.mates)
  }

  wiring.crossing_count() > 0 and not wiring.has_loose_end() and is_flat(wiring)
}

// A mistake often shows only at a later crossing. This returns each crossing that could be the only
// one at fault, because the rest are flat without it.
pub fn suspects(wiring: Wiring) -> List<Size> {
  claim if is_sound(wiring.mates) { result.is_empty() }

  if is_flat(wiring) { [] } else { suspects_among(wiring, 0, wiring.crossing_count()) }
}

// If it doesn't help to take out a whole range of crossings, it won't help to take out one of them.
fn suspects_among(wiring: Wiring, from: Size, to: Size) -> List<Size> {
  if not is_flat(wiring.cut(end => from <= crossing_of(end) < to)) { return [] }
  if to - from == 1 { return [from] }
  middle = (from + to) / 2
  suspects_among(wiring, from, middle) + suspects_among(wiring, middle, to)
}
