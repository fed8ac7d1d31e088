import ./jones
import ./pd_code
import ./results
import ./samples { SketchSize, Twist, closed_braid, diagram, labels_of, recopied, sketch }

fn code_text(crossings: [Crossing]) -> Text {
  pd_code.words(as_in_tables(crossings) else panic("it has no code")).join(" ")
}

test "a trefoil is numbered from its lowest label, toward the lower neighbor" {
  var crossings = diagram("10 50 70 40, 30 20 50 10, 40 70 20 30")
  expect code_text(crossings) == "PD[X[6,3,1,4], X[4,1,5,2], X[2,5,3,6]]"
  for edit crossing in crossings { crossing.switch() }
  expect code_text(crossings) == "PD[X[3,1,4,6], X[1,5,2,4], X[5,3,6,2]]"
}

test "a code from the tables is given back unchanged" {
  code = each(
    "PD[X[1,2,2,1]]",
    "PD[X[2,2,1,1]]",
    "PD[X[4,1,3,2], X[2,3,1,4]]",
    "PD[X[6,1,7,2], X[10,7,5,8], X[4,5,1,6], X[2,10,3,9], X[8,4,9,3]]",
  )
  expect code_text(pd_code.parse(code)) == code
}

test "a loop of two strands heads the way that its first underpass is written" {
  // The loop of 5 and 6 lies under the other, and its second underpass is written the other way.
  var crossings = diagram("6 8 5 9, 6 9 5 8")
  expect code_text(crossings) == "PD[X[2,3,1,4], X[1,3,2,4]]"
  for edit crossing in crossings { crossing.switch() }
  expect code_text(crossings) == "PD[X[3,1,4,2], X[4,1,3,2]]"
}

test "only a finished diagram has a code" {
  expect as_in_tables(diagram(each("1 1 2 _", "1 2 1 2", "1 1 1 1", "1 1 2 3"))) is none
  expect as_in_tables([]) is none
}

// A place in the form, as its row and its column.
type Cell = (Int, Int)

// The cells at which a walk goes into each crossing, until it's back at `start`.
fn walk_from(rows: [[Int; 4]], start: Cell) -> List<Cell> {
  var walk: List<Cell> = [start]
  loop {
    (row, column) = walk[walk.size - 1]
    exit: Cell = (row, (column + 2) % 4)
    next = cells_with(rows, rows[row][exit.1]).filter(cell => cell != exit)[0]
    if next == start { return walk }
    walk.push(next)
  }
}

fn cells_with(rows: [[Int; 4]], label: Int) -> List<Cell> {
  List
    .filled_by(4 * rows.size, end => (end / 4, end % 4))
    .filter(((row, column)) => rows[row][column] == label)
}

// The owner's rules, followed by searching the rows for each label.
fn rows_by_hand(crossings: [Crossing]) -> List<[Int; 4]> {
  rows = crossings.map(crossing => labels_of(crossing))
  underpasses: List<Cell> =
    List.filled_by(rows.size, row => (row, if crossings[row].under.has(0) { 0 } else { 1 }))
  var numbers = Map<Int, Int>(), entries = List<Cell>()
  for lowest in rows.flat_map(row => row).sorted() {
    if numbers.has(lowest) { continue }
    ways = cells_with(rows, lowest).map(cell => walk_from(rows, cell))
    walk = ways.min_by(
      way => (
        rows[way[1].0][way[1].1],
        underpasses.find_where(cell => way.has(cell)) else rows.size,
      )
    ) else panic("a label has two ends")
    for (row, column) in walk { numbers[rows[row][column]] = numbers.size + 1 }
    entries.extend(walk)
  }

  underpasses.map(((row, column)) => {
    first = if entries.has((row, column)) { column } else { column + 2 }
    [a, b, c, d] = (rows[row][first..] + rows[row][..first]) else panic("a row has four labels")
    [numbers[a], numbers[b], numbers[c], numbers[d]]
  })
}

fn check_code(crossings: [Crossing]) {
  code = code_text(crossings)
  pasted = pd_code.parse(code)
  expect pasted.map(crossing => labels_of(crossing)) == rows_by_hand(crossings)
  expect results.of(pasted) == results.of(crossings)
  if results.of(crossings) is :known(known) {
    expect jones.of(pasted, known) == jones.of(crossings, known)
  }

  expect code_text(pasted) == code
}

test "a sketch's code follows the rules, has its results, and gives itself again" (
  size: SketchSize,
  seed: u64,
) {
  check_code(recopied(sketch(each(size, 1 + size % 4, size + 24), seed), seed))
}

test "so does a braid's" (first: Twist, rest: List<Twist>, seed: u64) {
  check_code(recopied(closed_braid([first] + rest.first_items(each(3, 23))), seed))
}
