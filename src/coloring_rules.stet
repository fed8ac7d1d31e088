// The definition of a three-coloring, and their number by trying every one. It's only for claims,
// and shares no code with the calculation that it judges.
import ./crossing { Under }
import ./groups { agree }

// The strand that passes over keeps its color, and the crossing shows one color or all three.
pub spec fn is_allowed(under: Int, over: Int, other_under: Int, other_over: Int) -> Bool {
  over == other_over
    and ((under == over and other_under == over)
      or (under != over and other_under != over and under != other_under))
}

pub spec fn is_allowed_at(colors: [Int], crossing: Int, under: Under) -> Bool {
  require 0 <= 4 * crossing and 4 * crossing + 3 < colors.size

  (a, b) = (colors[4 * crossing], colors[4 * crossing + 1])
  (c, d) = (colors[4 * crossing + 2], colors[4 * crossing + 3])
  if under is :first_and_third { is_allowed(a, b, c, d) } else { is_allowed(b, c, d, a) }
}

// `colors` has a color for each end, and a strand's two ends have the same one.
pub spec fn is_coloring(mates: [Int], unders: [Under], colors: [Int]) -> Bool {
  colors.size == 4 * unders.size
    and agree(colors, mates)
    and every crossing in 0..unders.size { is_allowed_at(colors, crossing, unders[crossing]) }
}

// Tries the colors 0, 1 and 2 at each of the first `ends` ends.
pub spec fn count_from(mates: [Int], unders: [Under], colors: [Int], ends: Int) -> Int {
  require 0 <= ends <= colors.size
  decreases ends

  if ends == 0 { return Int(is_coloring(mates, unders, colors)) }
  count_from(mates, unders, colors.with_item_at(ends - 1, 0), ends - 1)
    + count_from(mates, unders, colors.with_item_at(ends - 1, 1), ends - 1)
    + count_from(mates, unders, colors.with_item_at(ends - 1, 2), ends - 1)
}

pub spec fn count(mates: [Int], unders: [Under]) -> Int {
  count_from(mates, unders, zeros(mates.size), mates.size)
}

pub spec fn zeros(size: Int) -> [Int] { range_list(0, size).map(_ => 0) }
