// The quantities that help to identify a knot, and when two sets of them match.
import ./bracket
import ./coloring_rules
import ./colorings
import ./crossing { Crossing }
import ./flatness
import ./kauffman
import ./polynomial { Polynomial, exact }
import ./signs
import ./sphere
import ./tracing
import ./wiring { Wiring }

pub data Results {
  loops: Size,
  colorings: Int,
  bracket: Polynomial,
  // The bracket times (-A^3)^-w, where w is the self-writhe. Unlike the bracket itself, it's the
  // same for every drawing of a knot.
  normalized: Polynomial,
}

pub type Outcome = unfinished | too_large | known(Results)

pub fn of(crossings: [Crossing]) -> Outcome {
  claim (result is not :unfinished)
    == (crossings.size > 0
      and uses_each_label_twice(crossings)
      and sphere.is_drawing(Wiring.of(crossings).mates))
  claim if result is not :unfinished { (result is :known(_)) == (crossings.size <= 24) }
  claim if result is :known(known) { are_exact(known, Wiring.of(crossings)) }

  of_wiring(Wiring.of(crossings))
}

spec fn uses_each_label_twice(crossings: [Crossing]) -> Bool {
  every end in 0..4 * crossings.size {
    any other in 0..4 * crossings.size { wiring.are_paired(crossings, end, other) }
  }
}

// The colorings and the bracket are those of their definitions, and the normalized bracket is the
// bracket times a power of -A^3.
spec fn are_exact(known: Results, joined: Wiring) -> Bool {
  known.colorings == coloring_rules.count(joined.mates, joined.unders)
    and every power: Int {
      exact(known.bracket, power) == kauffman.coefficient(joined.mates, joined.unders, power)
    }
    and any self_writhe: Int { is_untwisted(known.normalized, known.bracket, self_writhe) }
}

// `normalized` is `drawn` times (-A^3)^-writhe.
pub spec fn is_untwisted(normalized: Polynomial, drawn: Polynomial, writhe: Int) -> Bool {
  opaque

  every power: Int {
    exact(normalized, power)
      == (if writhe % 2 == 0 { 1 } else { -1 }) * exact(drawn, power + 3 * writhe)
  }
}

fn of_wiring(joined: Wiring) -> Outcome {
  claim (result is not :unfinished) == (joined.mates.size > 0 and sphere.is_drawing(joined.mates))
  claim if result is not :unfinished { (result is :known(_)) == (joined.unders.size <= 24) }
  claim if result is :known(known) { are_exact(known, joined) }

  if not flatness.is_finished(joined) { return :unfinished }
  if joined.crossing_count() > bracket.max_crossings { return :too_large }

  loops = tracing.loops(joined)
  self_writhe = signs.self_writhe(joined, loops)
  drawn_bracket = bracket.of(joined)
  normalized = untwisted(drawn_bracket, self_writhe)
  :known(Results {
    loops: loops.size,
    colorings: colorings.count(joined),
    bracket: drawn_bracket,
    normalized,
  })
}

// The self-writhe gives the normalized bracket, and the writhe gives the Jones polynomial.
pub fn untwisted(drawn: Polynomial, writhe: Int) -> Polynomial {
  claim is_untwisted(result, drawn, writhe)

  var normalized = polynomial.zero()
  normalized.add_multiple(drawn, if writhe % 2 == 0 { 1 } else { -1 }, -3 * writhe)
  normalized
}

// Different knots can have the same results, so neither of these is proof that two are the same.
pub type Likeness = same_results | mirrored_results

pub fn Results.likeness(self, other: Results) -> Likeness? {
  if @loops != other.loops or @colorings != other.colorings { return none }
  if @normalized == other.normalized { return :same_results }
  if @normalized == other.normalized.mirrored() { :mirrored_results } else { none }
}
