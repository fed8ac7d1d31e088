import ./crossing { Crossing }
import ./samples { SketchSize, Twist, closed_braid, labels_of, separate_kinks, sketch, wired }

fn written(code: Str) -> Text { of(wired(code)).text() }

expect written("1 1 2 2") == "-A^3"
expect written("1 2 2 1") == "-A^-3"
expect written(samples.hopf_link) == "-A^4 - A^-4"
expect written(samples.left_trefoil) == "A^7 - A^3 - A^-5"
expect written(samples.figure_eight) == "A^8 - A^4 + 1 - A^-4 + A^-8"
expect written(samples.borromean_rings) == "-A^12 + 3A^8 - 2A^4 + 4 - 2A^-4 + 3A^-8 - A^-12"

// The definition, worked out from the labels: the sum over all states of A^(a - b) d^(loops - 1).
fn state_sum(crossings: [Crossing]) -> Map<Int, Int> {
  var total = Map<Int, Int>()
  for state in 0..1 << crossings.size {
    var power = 0, arcs = List<(Int, Int)>()
    for index, crossing in crossings {
      [a, b, c, d] = labels_of(crossing)
      is_first_way = ((state >> index) & 1) == 1
      arcs.extend(if is_first_way { [(a, b), (c, d)] } else { [(b, c), (d, a)] })
      power += if is_first_way == (crossing.under is :first_and_third) { 1 } else { -1 }
    }

    // This expands d^k, where d is -A^2 - A^-2, by the binomial theorem.
    k = count_loops(arcs) - 1
    var term = if k % 2 == 0 { 1 } else { -1 }
    for j in 0..=k {
      total.get_or_insert(power + 2 * k - 4 * j, 0) += term
      term = term * (k - j) / (j + 1)
    }
  }

  total
}

fn count_loops(take arcs: List<(Int, Int)>) -> Int {
  var loops = 0
  while arcs.pop() is some((kept, renamed)) {
    if kept == renamed { loops += 1 }
    for edit arc in arcs {
      if arc.0 == renamed { arc.0 = kept }
      if arc.1 == renamed { arc.1 = kept }
    }
  }

  loops
}

fn with_terms(terms: Map<Int, Int>) -> Polynomial {
  var sum = polynomial.zero()
  for power, coefficient in terms { sum.add_multiple(polynomial.one(), coefficient, power) }
  sum
}

test "it equals the sum over all states" (twists: List<Twist>) {
  if twists.is_empty() { return }
  crossings = closed_braid(twists.first_items(9))
  expect of(Wiring.of(crossings)) == with_terms(state_sum(crossings))
}

// Kauffman's rule, applied to the labels of the first crossing. It reaches 24 crossings of a sketch
// because it remembers the bracket of each diagram that's left.
fn by_rule(crossings: [Crossing], edit seen: Map<List<Crossing>, Map<Int, Int>>) -> Map<Int, Int> {
  first = crossings.first() else return Map.of_pairs([(0, 1)])
  if seen.get(crossings) is some(terms) { return terms }

  [a, b, c, d] = labels_of(first)
  sign = if first.under is :first_and_third { 1 } else { -1 }
  var total = Map<Int, Int>()
  for (shift, arcs) in [(sign, [a, b, c, d]), (-sign, [b, c, d, a])] {
    // Each arc either closes a loop, or merges two strands under the smaller of their labels.
    var rest = copy crossings[1..], ends = copy arcs, loops = if rest.is_empty() { -1 } else { 0 }
    for at in [0, 2] {
      (kept, merged) = (min(ends[at], ends[at + 1]), max(ends[at], ends[at + 1]))
      if kept == merged { loops += 1 }
      rest = samples.relabeled(rest, label => if label == merged { kept } else { label })
      for edit end in ends {
        if end == merged { end = kept }
      }
    }

    for power, coefficient in by_rule(rest, edit seen) {
      for (more, factor) in loop_terms(loops) {
        total.get_or_insert(power + shift + more, 0) += factor * coefficient
      }
    }
  }

  seen[copy crossings] = total
  total
}

table loop_terms(loops: Int) -> List<(Int, Int)> {
  0    => [(0, 1)]
  1    => [(2, -1), (-2, -1)]
  else => [(4, 1), (0, 2), (-4, 1)]
}

test "a small sketch has the sum over all states" (size: SketchSize, seed: u64) {
  crossings = sketch(size.ceil_div(3), seed)
  expect of(Wiring.of(crossings)) == with_terms(state_sum(crossings))
}

test "a sketch of any size follows Kauffman's rule" (size: SketchSize, seed: u64) {
  crossings = sketch(each(size, 24), seed)
  var seen = Map<List<Crossing>, Map<Int, Int>>()
  expect of(Wiring.of(crossings)) == with_terms(by_rule(crossings, edit seen))
}

test "the most separate kinks give (-A^3)^24 d^23, whose coefficients are binomial" {
  bracket = of(Wiring.of(separate_kinks(24)))
  expect bracket.written_terms().size == 24
  expect bracket.coefficient(118) == -1 and bracket.coefficient(74) == -1_352_078
}

test "the coefficients of a large alternating diagram add up to its determinant" {
  // The determinant of this Turk's head is the 24th Lucas number, less 2.
  twists = List.filled_by(24, i => Twist { lane: i % 2, is_positive: i % 2 == 0 })
  bracket = of(Wiring.of(closed_braid(twists)))
  expect List.filled_by(201, i => bracket.coefficient(i - 100).abs()).sum() == 103_680
}
