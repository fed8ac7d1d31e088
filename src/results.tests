import random
import ./samples { Lane, Twist, closed_braid, diagram, relabeled }

fn known(crossings: [Crossing]) -> Results {
  :known(results) = of(crossings) else panic("it has no results")
  results
}

fn twist(lane: Lane, is_positive: Bool = true) -> Twist { Twist { lane, is_positive } }

// With A^-4 for q, these are the Jones polynomials of the knot tables.
expect known(diagram(samples.left_trefoil)).normalized.text() == "-A^16 + A^12 + A^4"

expect known(diagram("1 4 2 5, 3 8 4 9, 5 10 6 1, 9 6 10 7, 7 2 8 3")).normalized.text()
  == "-A^24 + A^20 - A^16 + 2A^12 - A^8 + A^4"

expect known(diagram(each("1 1 2 2", "1 2 2 1"))).normalized.text() == "1"

test "only a small, finished diagram has results" {
  expect of(diagram(each("1 1 2 _", "1 2 1 2", "1 1 1 1"))) == :unfinished and of([]) == :unfinished
  expect of(closed_braid(List.filled(24, twist(0)))) is :known(_)
  expect of(closed_braid(List.filled(25, twist(0)))) == :too_large
}

test "the trefoil is like its mirror image, and unlike the figure eight" {
  left = known(diagram(samples.left_trefoil))
  expect left.likeness(known(closed_braid(List.filled(3, twist(0, false))))) == :same_results
  expect left.likeness(known(closed_braid(List.filled(3, twist(0))))) == :mirrored_results
  expect left.likeness(known(diagram(samples.figure_eight))) is none
}

test "it doesn't matter how a sketch is copied" (twists: List<Twist>, seed: u64) {
  original = closed_braid(twists.first_items(24))
  var rng = random.new(seed), numbers: List<Int> = List.filled_by(60, index => 1000 * index)
  rng.shuffle(edit numbers)

  // The copy has other numbers, another order of crossings, and other first strands.
  var copied = relabeled(original, label => numbers[label])
  rng.shuffle(edit copied)
  for edit crossing in copied {
    for _ in 0..rng.below(4) {
      [a, b, c, d] = crossing.strands
      crossing.strands = [b, c, d, a]
      crossing.switch()
    }
  }

  expect of(copied) == of(original)
}

test "Reidemeister moves keep a match" (twists: List<Twist>, is_positive: Bool) {
  // This uses the first four strings, so that the moves neither add a loop nor drop one.
  base =
    [twist(0), twist(1, false), twist(2)] + twists.filter(each => each.lane < 3).first_items(12)
  matches = [
    (base, base + [twist(3, is_positive)]),
    (base, base + [twist(1, is_positive), twist(1, not is_positive)]),
    (base + [twist(0), twist(1), twist(0)], base + [twist(1), twist(0), twist(1)]),
  ]

  for (before, after) in matches {
    expect known(closed_braid(before)).likeness(known(closed_braid(after))) == :same_results
  }
}

test "switching every crossing mirrors the results" (twists: List<Twist>) {
  var crossings = closed_braid([twist(0)] + twists.first_items(23))
  original = known(crossings)
  for edit crossing in crossings { crossing.switch() }
  expect known(crossings).normalized == original.normalized.mirrored()
  expect known(crossings).likeness(original) is not none
}
