// Counts three-colorings: the ways to color the strands so that the one that passes over keeps its
// color, and each crossing shows one color or all three.
//
// With the colors as 0, 1 and 2, those rules are linear equations modulo 3, so the count is 3 to
// the power of how many colors can be chosen freely.
import ./wiring { End, Wiring, opposite, turned }

// The count includes the three colorings that use a single color.
pub fn count(finished: Wiring) -> Int {
  // There's an unknown for the color at each end.
  var equations = List<List<Int>>()
  for end, mate in finished.mates {
    if end < mate { equations.push(equation(finished, [(end, 1), (mate, -1)])) }
  }

  for crossing in 0..finished.crossing_count() {
    under = finished.under_end(crossing)
    over = turned(under)
    equations.push(equation(finished, [(over, 1), (opposite(over), -1)]))
    equations.push(equation(finished, [(over, 1), (under, 1), (opposite(under), 1)]))
  }

  Int(3).pow(finished.mates.size - rank(equations))
}

// Returns the row of coefficients which says that these terms add up to 0.
fn equation(finished: Wiring, terms: [(End, Int)]) -> List<Int> {
  var row = List.filled(finished.mates.size, 0)
  for (end, coefficient) in terms { row[end] = coefficient.floor_mod(3) }
  row
}

// Gaussian elimination modulo 3, where 1 and 2 are each their own inverse.
fn rank(take rows: List<List<Int>>) -> Int {
  var independent = 0
  while rows.pop() is some(pivot) {
    column = pivot.find_where(coefficient => coefficient != 0) else continue
    independent += 1
    for edit row in rows {
      factor = row[column] * pivot[column]
      if factor == 0 { continue }
      for at, coefficient in pivot { row[at] = (row[at] - factor * coefficient).floor_mod(3) }
    }
  }

  independent
}
