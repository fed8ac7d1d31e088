import ./samples { SketchSize, Twist, closed_braid, diagram, known, recopied, sketch, twist }
import ./tracing

fn jones_of(crossings: [Crossing]) -> Jones? { of(crossings, known(crossings)) }

fn text_of(crossings: [Crossing]) -> Text {
  (jones_of(crossings) else panic("it has no Jones polynomial")).in_a.text_in_t()
}

// These are from the knot tables, and from the formula for a torus knot.
expect text_of(diagram(samples.hopf_link)) == "-t^(-5/2) - t^(-1/2)"
expect text_of(diagram(samples.borromean_rings)) == "-t^-3 + 3t^-2 - 2t^-1 + 4 - 2t + 3t^2 - t^3"

expect text_of(closed_braid(List.filled_by(24, index => twist(index % 4))))
  == "t^10 + t^12 + t^14 - t^17 - t^19"

// Reads the text back, as pairs of a power of t in halves and its coefficient.
fn terms_in(text: Str) -> List<(Int, Int)> {
  text.replace("+ ", "").replace("- ", "-").words().map(term => {
    (number, some(rest)) = term.cut('t') else return (0, number_in(term))
    coefficient = if number is "" | "-" { number_in("{number}1") } else { number_in(number) }
    if rest.is_empty() { return (2, coefficient) }
    if rest.strip_suffix("/2)") is some(top) { return (number_in(top[2..]), coefficient) }
    (2 * number_in(rest[1..]), coefficient)
  })
}

fn number_in(text: Str) -> Int { text.to_int() else panic("{text} isn't a number") }

test "what's written is the bracket times (-A^3)^-w, with t for A^-4" (
  size: SketchSize,
  seed: u64,
) {
  crossings = recopied(sketch(each(size, 1 + size % 6, 24), seed), seed)
  jones = jones_of(crossings) else return
  bracket = known(crossings).bracket
  var expected = List<(Int, Int)>()
  for power in reverse -200..200 {
    coefficient = bracket.coefficient(power) * Int(-1).pow(jones.writhe.abs())
    if coefficient == 0 { continue }
    expect (power - 3 * jones.writhe) % 2 == 0
    expected.push(((3 * jones.writhe - power) / 2, coefficient))
  }

  expect terms_in(jones.in_a.text_in_t()) == expected
}

// Returns a sketch that has one loop.
fn knot(size: SketchSize, seed: u64) -> List<Crossing> {
  var next = seed
  while tracing.loops(Wiring.of(sketch(size, next))).size > 1 { next = next +% 1 }
  sketch(size, next)
}

test "every copy of a knot has the same one, and its mirror image has t^-1 for t" (
  size: SketchSize,
  seed: u64,
) {
  original = knot(each(size, 24), seed)
  expect text_of(recopied(original, seed)) == text_of(original)

  var mirror = recopied(original, seed)
  is_switched = each(true, false)
  for edit crossing in mirror {
    if is_switched { crossing.switch() } else { crossing.reverse() }
  }

  expect terms_in(text_of(mirror))
    == terms_in(text_of(original)).reversed().map(((halves, times)) => (-halves, times))
}

test "Reidemeister moves don't change a knot's" (twists: List<Twist>, is_positive: Bool) {
  // A twist that's made twice leaves the strings where they were, so each braid has one loop.
  tangle = twists.filter(each => each.lane < 3).first_items(7).flat_map(each => [each, each])
  base = [twist(2, false)] + tangle + [twist(1), twist(0, false)]
  third = [twist(0), twist(1), twist(0), twist(0), twist(1), twist(0)]
  (before, after) = each(
    (base, base + [twist(3, is_positive)]),
    (base, base + [twist(1, is_positive), twist(1, not is_positive)]),
    (base + third, base + [twist(1), twist(0), twist(1)] + third[3..]),
  )
  expect known(closed_braid(before)).loops == 1
  expect text_of(closed_braid(before)) == text_of(closed_braid(after))
}
