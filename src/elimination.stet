// The proof that each pivot of an elimination modulo 3 leaves a third of the solutions. None of
// this is built.

// Values for the unknowns, or the coefficients of an equation.
pub spec fn is_row(row: [Int], size: Int) -> Bool {
  row.size == size and every at in 0..size { 0 <= row[at] <= 2 }
}

pub spec fn are_rows(rows: [List<Int>], size: Int) -> Bool {
  every row in rows { is_row(row, size) }
}

// A product with a number from 0 to 2, written so that the prover needn't multiply.
pub spec fn times(n: Int, small: Int) -> Int {
  if small == 0 { 0 } else if small == 1 { n } else { 2 * n }
}

// Adds up an equation's first `count` terms.
pub spec fn dot(row: [Int], values: [Int], count: Int) -> Int {
  decreases max(count, 0)

  if count <= 0 or count > row.size or count > values.size { return 0 }
  dot(row, values, count - 1) + times(values[count - 1], row[count - 1])
}

pub spec fn holds(row: [Int], values: [Int]) -> Bool {
  opaque

  dot(row, values, values.size).floor_mod(3) == 0
}

pub spec fn all_hold(rows: [List<Int>], values: [Int]) -> Bool {
  every row in rows { holds(row, values) }
}

// Counts the solutions that differ from `values` only in the first `count` unknowns.
pub spec fn solutions(rows: [List<Int>], values: [Int], count: Int) -> Int {
  require 0 <= count <= values.size
  decreases count

  if count == 0 { return Int(all_hold(rows, values)) }
  solutions(rows, values.with_item_at(count - 1, 0), count - 1)
    + solutions(rows, values.with_item_at(count - 1, 1), count - 1)
    + solutions(rows, values.with_item_at(count - 1, 2), count - 1)
}

// `now` is `was` less `factor` times the pivot, as far as `done`.
pub spec fn is_reduced(was: [Int], now: [Int], pivot: [Int], factor: Int, done: Int) -> Bool {
  was.size == pivot.size and is_row(now, pivot.size) and every at in 0..pivot.size {
    now[at] == if at < done { (was[at] - factor * pivot[at]).floor_mod(3) } else { was[at] }
  }
}

pub spec fn is_cleared(was: [Int], now: [Int], pivot: [Int], column: Int) -> Bool {
  0 <= column < pivot.size
    and is_row(was, pivot.size)
    and is_reduced(was, now, pivot, was[column] * pivot[column], pivot.size)
}

// `before` is some rows and then the pivot, and `after` is those rows with this column cleared.
pub spec fn is_step(before: [List<Int>], after: [List<Int>], column: Int, size: Int) -> Bool {
  before.size == after.size + 1
    and is_row(before[after.size], size)
    and 0 <= column < size
    and before[after.size][column] != 0
    and every i in 0..after.size { is_cleared(before[i], after[i], before[after.size], column) }
}

pub proof fn dot_of_zeros(row: [Int], values: [Int], count: Int) {
  require every coefficient in row { coefficient == 0 }
  claim dot(row, values, count) == 0
}

pub proof fn dot_with_coefficient(
  row: [Int],
  values: [Int],
  count: Int,
  at: Int,
  coefficient: Int,
) {
  require row.size == values.size, 0 <= at < row.size, 0 <= count <= row.size, row[at] == 0
  claim dot(row.with_item_at(at, coefficient), values, count)
    == dot(row, values, count) + if at < count { times(values[at], coefficient) } else { 0 }
  decreases count

  if count > 0 {
    dot_with_coefficient(row, values, count - 1, at, coefficient)
  }
}

proof fn dot_with_value(row: [Int], values: [Int], count: Int, at: Int, value: Int) {
  require row.size == values.size, 0 <= at < row.size, 0 <= count <= row.size
  claim dot(row, values.with_item_at(at, value), count)
    == dot(row, values, count) + if at < count { times(value - values[at], row[at]) } else { 0 }
  decreases count

  if count > 0 { dot_with_value(row, values, count - 1, at, value) }
}

proof fn one_term(was: Int, pivot: Int, factor: Int, value: Int) {
  require 0 <= was <= 2, 0 <= pivot <= 2, 0 <= factor <= 4
  claim (
    times(value, (was - factor * pivot).floor_mod(3))
      - times(value, was)
      + times(times(value, pivot), factor % 3)
  ).floor_mod(3) == 0
}

proof fn dot_of_reduced(
  was: [Int],
  now: [Int],
  pivot: [Int],
  factor: Int,
  values: [Int],
  count: Int,
) {
  require is_reduced(was, now, pivot, factor, pivot.size),
    is_row(was, values.size),
    is_row(pivot, values.size),
    0 <= factor <= 4,
    0 <= count <= values.size
  claim (
    dot(now, values, count) - dot(was, values, count) + times(dot(pivot, values, count), factor % 3)
  ).floor_mod(3) == 0
  decreases count

  if count > 0 {
    dot_of_reduced(was, now, pivot, factor, values, count - 1)
    one_term(was[count - 1], pivot[count - 1], factor, values[count - 1])
  }
}

// Where the pivot's equation holds, a cleared row says the same, and it ignores this column.
proof fn cleared_row(was: [Int], now: [Int], pivot: [Int], column: Int, values: [Int], value: Int) {
  require is_cleared(was, now, pivot, column), is_row(pivot, values.size), pivot[column] != 0
  claim if holds(pivot, values.with_item_at(column, value)) {
    holds(was, values.with_item_at(column, value)) == holds(now, values)
  }

  dot_with_value(now, values, values.size, column, value)
  dot_of_reduced(
    was,
    now,
    pivot,
    was[column] * pivot[column],
    values.with_item_at(column, value),
    values.size,
  )
}

proof fn cleared_rows(
  before: [List<Int>],
  after: [List<Int>],
  column: Int,
  values: [Int],
  value: Int,
) {
  require is_step(before, after, column, values.size)

  spec tried = values.with_item_at(column, value)
  claim all_hold(before, tried) == (holds(before[after.size], tried) and all_hold(after, values))

  if holds(before[after.size], tried) {
    prove every i in 0..after.size { holds(before[i], tried) == holds(after[i], values) } by {
      cleared_row(before[i], after[i], before[after.size], column, values, value)
    }
  }
}

proof fn one_value_fits(pivot: [Int], column: Int, values: [Int]) {
  require is_row(pivot, values.size), 0 <= column < values.size, pivot[column] != 0
  claim Int(holds(pivot, values.with_item_at(column, 0)))
      + Int(holds(pivot, values.with_item_at(column, 1)))
      + Int(holds(pivot, values.with_item_at(column, 2)))
    == 1

  dot_with_value(pivot, values, values.size, column, 0)
  dot_with_value(pivot, values, values.size, column, 1)
  dot_with_value(pivot, values, values.size, column, 2)
}

proof fn either_order(values: [Int], a: Int, at_a: Int, b: Int) {
  require 0 <= a < b < values.size
  claim every at_b in 0..3 {
    values.with_item_at(a, at_a).with_item_at(b, at_b)
      == values.with_item_at(b, at_b).with_item_at(a, at_a)
  }
}

// Each solution of the cleared rows has just one value in this column that fits the pivot too.
proof fn below_the_column(
  before: [List<Int>],
  after: [List<Int>],
  column: Int,
  values: [Int],
  count: Int,
) {
  require is_step(before, after, column, values.size), 0 <= count <= column
  claim solutions(after, values, count)
    == solutions(before, values.with_item_at(column, 0), count)
      + solutions(before, values.with_item_at(column, 1), count)
      + solutions(before, values.with_item_at(column, 2), count)
  decreases count

  if count == 0 {
    one_value_fits(before[after.size], column, values)

    // Whichever value that is, the other rows hold with it just when the cleared ones do.
    prove every value in 0..3 {
      all_hold(before, values.with_item_at(column, value))
        == (holds(before[after.size], values.with_item_at(column, value))
          and all_hold(after, values))
    } by {
      cleared_rows(before, after, column, values, value)
    }
  } else {
    below_the_column(before, after, column, values.with_item_at(count - 1, 0), count - 1)
    below_the_column(before, after, column, values.with_item_at(count - 1, 1), count - 1)
    below_the_column(before, after, column, values.with_item_at(count - 1, 2), count - 1)
    either_order(values, count - 1, 0, column)
    either_order(values, count - 1, 1, column)
    either_order(values, count - 1, 2, column)
  }
}

pub proof fn a_third_are_left(
  before: [List<Int>],
  after: [List<Int>],
  column: Int,
  values: [Int],
  count: Int,
) {
  require is_step(before, after, column, values.size), column < count <= values.size
  claim solutions(after, values, count) == 3 * solutions(before, values, count)
  decreases count

  if count - 1 == column {
    prove every value in 0..3 {
      solutions(after, values.with_item_at(column, value), column)
        == solutions(before, values, count)
    } by {
      below_the_column(before, after, column, values.with_item_at(column, value), column)
    }
  } else {
    a_third_are_left(before, after, column, values.with_item_at(count - 1, 0), count - 1)
    a_third_are_left(before, after, column, values.with_item_at(count - 1, 1), count - 1)
    a_third_are_left(before, after, column, values.with_item_at(count - 1, 2), count - 1)
  }
}

// A last row of zeros says nothing.
pub proof fn all_are_left(before: [List<Int>], after: [List<Int>], values: [Int], count: Int) {
  require before.size == after.size + 1, before[..after.size] == after, 0 <= count <= values.size
  require every coefficient in before[after.size] { coefficient == 0 }
  claim solutions(after, values, count) == solutions(before, values, count)
  decreases count

  if count > 0 {
    all_are_left(before, after, values.with_item_at(count - 1, 0), count - 1)
    all_are_left(before, after, values.with_item_at(count - 1, 1), count - 1)
    all_are_left(before, after, values.with_item_at(count - 1, 2), count - 1)
  }
}

pub proof fn no_equations(rows: [List<Int>], values: [Int], count: Int) {
  require rows.is_empty(), 0 <= count <= values.size
  claim solutions(rows, values, count) == Int(3).power(count)
  decreases count

  if count > 0 {
    no_equations(rows, values.with_item_at(count - 1, 0), count - 1)
    no_equations(rows, values.with_item_at(count - 1, 1), count - 1)
    no_equations(rows, values.with_item_at(count - 1, 2), count - 1)
  }
}
