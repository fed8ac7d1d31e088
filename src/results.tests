import ./samples { SketchSize, Twist, closed_braid, diagram, known, recopied, sketch, twist }

// With A^-4 for q, these are the Jones polynomials of the knot tables.
expect known(diagram(samples.left_trefoil)).normalized.text() == "-A^16 + A^12 + A^4"

expect known(diagram("1 4 2 5, 3 8 4 9, 5 10 6 1, 9 6 10 7, 7 2 8 3")).normalized.text()
  == "-A^24 + A^20 - A^16 + 2A^12 - A^8 + A^4"

expect known(diagram(each("1 1 2 2", "1 2 2 1"))).normalized.text() == "1"

test "only a small, finished diagram has results" {
  expect of(diagram(each("1 1 2 _", "1 2 1 2", "1 1 1 1"))) == :unfinished and of([]) == :unfinished
  expect of(closed_braid(List.filled(24, twist(0)))) is :known(_)
  expect of(closed_braid(List.filled(25, twist(0)))) == :too_large
}

test "the trefoil is like its mirror image, and unlike the figure eight" {
  left = known(diagram(samples.left_trefoil))
  expect left.likeness(known(closed_braid(List.filled(3, twist(0, false))))) == :same_results
  expect left.likeness(known(closed_braid(List.filled(3, twist(0))))) == :mirrored_results
  expect left.likeness(known(diagram(samples.figure_eight))) is none
}

test "it doesn't matter how a braid is copied" (twists: List<Twist>, seed: u64) {
  original = closed_braid(twists.first_items(24))
  expect of(recopied(original, seed)) == of(original)
}

test "it doesn't matter how a sketch is copied" (size: SketchSize, seed: u64) {
  original = sketch(each(size, 24), seed)
  expect known(recopied(original, seed)) == known(original)
}

// The Jones polynomial of the (p, q) torus knot is t^((p - 1)(q - 1)/2), times
// 1 - t^(p + 1) - t^(q + 1) + t^(p + q), over 1 - t^2.
test "the (5, 6) torus knot, which has 24 crossings, has the Jones polynomial of the formula" {
  torus = closed_braid(List.filled_by(24, index => twist(index % 4)))
  expect known(torus).normalized.text() == "A^-40 + A^-48 + A^-56 - A^-68 - A^-76"
}

// Both are theorems about the Jones polynomial V, so they tie the three results to each other:
// V(1) is (-2)^(loops - 1), and there are 3 |V(w)|^2 colorings, where w is a sixth root of 1.
test "the loops and colorings are those that the polynomial implies" (size: SketchSize, seed: u64) {
  found = known(sketch(each(size, 24), seed))
  var at_one = 0, by_root = [0; 6]
  for power in -200..200 {
    at_one += found.normalized.coefficient(power)
    by_root[power.floor_div(4).floor_mod(6)] += found.normalized.coefficient(power)
  }

  // This is V(w) as x + yw, since w^2 is w - 1.
  x = by_root[0] - by_root[2] - by_root[3] + by_root[5]
  y = by_root[1] + by_root[2] - by_root[4] - by_root[5]
  expect at_one == Int(-2).pow(found.loops - 1)
  expect found.colorings == 3 * (x * x + x * y + y * y)
}

test "Reidemeister moves keep a match" (twists: List<Twist>, is_positive: Bool) {
  // This uses the first four strings, so that the moves neither add a loop nor drop one.
  base =
    [twist(0), twist(1, false), twist(2)] + twists.filter(each => each.lane < 3).first_items(12)
  matches = [
    (base, base + [twist(3, is_positive)]),
    (base, base + [twist(1, is_positive), twist(1, not is_positive)]),
    (base + [twist(0), twist(1), twist(0)], base + [twist(1), twist(0), twist(1)]),
  ]

  for (before, after) in matches {
    expect known(closed_braid(before)).likeness(known(closed_braid(after))) == :same_results
  }
}

test "switching every crossing mirrors the results" (twists: List<Twist>) {
  var crossings = closed_braid([twist(0)] + twists.first_items(23))
  original = known(crossings)
  for edit crossing in crossings { crossing.switch() }
  expect known(crossings).normalized == original.normalized.mirrored()
  expect known(crossings).likeness(original) is not none
}

test "sketches are knotted, and not just tangles of kinks" {
  found = List.filled_by(100, seed => known(sketch(24, u64(seed))))
  expect found.count(each => each.loops == 1 and each.normalized != polynomial.one()) >= 5
  expect found.any(each => each.loops > 3) and found.any(each => each.colorings > 9)
}
