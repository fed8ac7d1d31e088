// Counts three-colorings: the ways to color the strands so that the one that passes over keeps its
// color, and each crossing shows one color or all three.
//
// With the colors as 0, 1 and 2, those rules are linear equations modulo 3, so the count is 3 to
// the power of how many colors can be chosen freely.
import ./coloring_rules { is_allowed_at, is_coloring, zeros }
import ./elimination { all_hold, are_rows, holds, is_row, solutions }
import ./wiring { End, Wiring, opposite, turned }

// The count includes the three colorings that use a single color.
pub fn count(finished: Wiring) -> Int {
  claim result == coloring_rules.count(finished.mates, finished.unders)

  unknowns = finished.mates.size
  rows = equations(finished)
  proof solutions_are_colorings(finished, rows, zeros(unknowns), unknowns)
  independent = rank(rows, proof_only(unknowns))
  proof power_of_sum(3, max(unknowns - independent, 0), independent)
  Int(3).pow(unknowns - independent)
}

// Any way to give each end a color.
spec data Painted { colors: List<Int> }

spec fn are_the_rules(rows: [List<Int>], finished: Wiring, ends: Int, crossings: Int) -> Bool {
  require ends <= finished.mates.size and crossings <= finished.unders.size

  are_rows(rows, finished.mates.size) and every painted: Painted {
    if is_row(painted.colors, finished.mates.size) {
      all_hold(rows, painted.colors) == keeps_rules(painted.colors, finished, ends, crossings)
    }
  }
}

spec fn keeps_rules(colors: [Int], finished: Wiring, ends: Int, crossings: Int) -> Bool {
  require ends <= finished.mates.size
    and crossings <= finished.unders.size
    and colors.size == finished.mates.size

  every end in 0..ends {
    end >= finished.mates[end] or colors[end] == colors[finished.mates[end]]
  }
    and every crossing in 0..crossings {
      is_allowed_at(colors, crossing, finished.unders[crossing])
    }
}

// There's an unknown for the color at each end.
fn equations(finished: Wiring) -> List<List<Int>> {
  claim are_the_rules(result, finished, finished.mates.size, finished.unders.size)

  var rows = List<List<Int>>()
  for end, mate in finished.mates {
    // The rows say just what the rules say about the strands so far.
    invariant are_the_rules(rows, finished, end, 0)

    if end < mate { rows.push(same_color(finished.mates.size, end, mate)) }
  }

  for crossing in 0..finished.crossing_count() {
    // And then about the crossings so far.
    invariant are_the_rules(rows, finished, finished.mates.size, crossing)

    under = finished.under_end(crossing)
    over = turned(under)
    rows.push(same_color(finished.mates.size, over, opposite(over)))
    rows.push(one_color_or_three(finished.mates.size, over, under, opposite(under)))
  }

  rows
}

// The row of coefficients which says that a - b is 0. Modulo 3, -1 is 2.
fn same_color(unknowns: Size, a: End, b: End) -> List<Int> {
  proved require a < unknowns and b < unknowns and a != b
  claim is_row(result, unknowns) and every painted: Painted {
    if is_row(painted.colors, unknowns) {
      holds(result, painted.colors) == (painted.colors[a] == painted.colors[b])
    }
  }

  var row = List.filled(unknowns, 0)
  (row[a], row[b]) = (1, 2)
  prove every painted: Painted {
    if is_row(painted.colors, unknowns) {
      holds(row, painted.colors) == (painted.colors[a] == painted.colors[b])
    }
  } by {
    two_terms(row, painted.colors, a, b)
  }

  row
}

// The row which says that a + b + c is 0.
fn one_color_or_three(unknowns: Size, a: End, b: End, c: End) -> List<Int> {
  proved require a < unknowns and b < unknowns and c < unknowns and a != b and b != c and a != c
  claim is_row(result, unknowns) and every painted: Painted {
    if is_row(painted.colors, unknowns) {
      holds(result, painted.colors) == coloring_rules.is_allowed(
        painted.colors[b],
        painted.colors[a],
        painted.colors[c],
        painted.colors[a],
      )
    }
  }

  var row = List.filled(unknowns, 0)
  (row[a], row[b], row[c]) = (1, 1, 1)
  prove every painted: Painted {
    if is_row(painted.colors, unknowns) {
      holds(row, painted.colors) == coloring_rules.is_allowed(
        painted.colors[b],
        painted.colors[a],
        painted.colors[c],
        painted.colors[a],
      )
    }
  } by {
    three_terms(row, painted.colors, a, b, c)
  }

  row
}

// Gaussian elimination modulo 3, where 1 and 2 are each their own inverse.
fn rank(take rows: List<List<Int>>, unknowns: ProofOnly<Size>) -> Int {
  proved require are_rows(rows, unknowns)
  claim result >= 0
    and solutions(old rows, zeros(unknowns), unknowns) * Int(3).power(result)
      == Int(3).power(unknowns)

  var independent = 0
  loop {
    invariant are_rows(rows, unknowns) and independent >= 0
    invariant solutions(old rows, zeros(unknowns), unknowns) * Int(3).power(independent)
      == solutions(rows, zeros(unknowns), unknowns)

    spec before = rows
    pivot = rows.pop() else break
    column = pivot.find_where(coefficient => coefficient != 0) else {
      proof elimination.all_are_left(before, rows, zeros(unknowns), unknowns)
      continue
    }

    independent += 1
    clear_column(edit rows, pivot, column)
    proof elimination.a_third_are_left(before, rows, column, zeros(unknowns), unknowns)
  }

  proof elimination.no_equations(rows, zeros(unknowns), unknowns)
  independent
}

fn clear_column(edit rows: List<List<Int>>, pivot: [Int], column: Size) {
  proved require are_rows(rows, pivot.size) and column < pivot.size
  claim rows.size == old rows.size and every i in 0..rows.size {
    elimination.is_cleared((old rows)[i], rows[i], pivot, column)
  }

  for index in 0..rows.size {
    subtract(edit rows[index], rows[index][column] * pivot[column], pivot)
  }
}

fn subtract(edit row: List<Int>, factor: Int, pivot: [Int]) {
  proved require is_row(row, pivot.size)
  claim elimination.is_reduced(old row, row, pivot, factor, pivot.size)

  if factor == 0 { return }
  for at, coefficient in pivot { row[at] = (row[at] - factor * coefficient).floor_mod(3) }
}

proof fn two_terms(row: [Int], colors: [Int], a: Int, b: Int) {
  require 0 <= a < row.size, 0 <= b < row.size, a != b, is_row(colors, row.size)
  require row == zeros(row.size).with_item_at(a, 1).with_item_at(b, 2)
  claim holds(row, colors) == (colors[a] == colors[b])

  elimination.dot_of_zeros(zeros(row.size), colors, row.size)
  elimination.dot_with_coefficient(zeros(row.size), colors, row.size, a, 1)
  elimination.dot_with_coefficient(zeros(row.size).with_item_at(a, 1), colors, row.size, b, 2)
}

proof fn three_terms(row: [Int], colors: [Int], a: Int, b: Int, c: Int) {
  require 0 <= a < row.size,
    0 <= b < row.size,
    0 <= c < row.size,
    a != b,
    b != c,
    a != c,
    is_row(colors, row.size)
  require row == zeros(row.size).with_item_at(a, 1).with_item_at(b, 1).with_item_at(c, 1)
  claim holds(row, colors) == coloring_rules.is_allowed(colors[b], colors[a], colors[c], colors[a])

  elimination.dot_of_zeros(zeros(row.size), colors, row.size)
  elimination.dot_with_coefficient(zeros(row.size), colors, row.size, a, 1)
  elimination.dot_with_coefficient(
    zeros(row.size).with_item_at(a, 1).with_item_at(b, 1),
    colors,
    row.size,
    c,
    1,
  )
}

proof fn solutions_are_colorings(finished: Wiring, rows: [List<Int>], colors: [Int], ends: Int) {
  require are_the_rules(rows, finished, finished.mates.size, finished.unders.size)
  require is_row(colors, finished.mates.size), 0 <= ends <= colors.size
  claim solutions(rows, colors, ends)
    == coloring_rules.count_from(finished.mates, finished.unders, colors, ends)
  decreases ends

  if ends > 0 {
    solutions_are_colorings(finished, rows, colors.with_item_at(ends - 1, 0), ends - 1)
    solutions_are_colorings(finished, rows, colors.with_item_at(ends - 1, 1), ends - 1)
    solutions_are_colorings(finished, rows, colors.with_item_at(ends - 1, 2), ends - 1)
  }
}
