import ./crossing { Crossing, Label }
import ./samples { SketchSize, Twist, closed_braid, diagram, recopied, relabeled, sketch }

fn writhe_of(crossings: [Crossing]) -> Int? { writhe(Wiring.of(crossings)) }

expect writhe_of(diagram(samples.left_trefoil)) == -3
expect writhe_of(diagram(samples.figure_eight)) == 0
expect writhe_of(diagram("1 1 2 2")) == 1 and writhe_of(diagram("1 2 2 1")) == -1
expect writhe_of(diagram(samples.borromean_rings)) == 0

test "a link has no writhe if renumbering it would give another" {
  link = diagram(samples.solomons_link)
  expect writhe_by_hand(link) == -4 and writhe_by_hand(swapped(link, 2, 4)) == 4
  expect writhe_of(link) is none
}

test "loops of two strands are directed by their rows, so the Hopf link has a writhe" {
  expect writhe_of(diagram(samples.hopf_link)) == -2
  expect writhe_of(diagram("4 1 3 2, 1 4 2 3")) == 2
}

test "a loop through two rings has a writhe only if their signs cancel" {
  (last_row, expected) = each(("7 1 8 4", none), ("8 4 7 1", some(0)))
  chain = diagram("1 5 2 6, 5 3 6 2, 3 7 4 8, {last_row}")
  expect writhe_of(chain) == expected
  check_writhe(chain)
}

fn rows_of_code(crossings: [Crossing]) -> List<[Label; 4]> {
  numbering.as_in_tables(crossings) else panic("it has no code")
}

// The owner's definition, read from the code that `c` gives. In a row, the under-strand goes from
// the first label to the third, with the fourth on its left.
fn writhe_by_hand(crossings: [Crossing]) -> Int {
  rows = rows_of_code(crossings)
  List.filled_by(rows.size, row => if goes_in(rows, row, 3) { 1 } else { -1 }).sum()
}

// Follows the loop from this place until it passes underneath, to see if that's the way it heads.
// One that never does can head either way, which is here toward the second place of its first row.
fn goes_in(rows: [[Label; 4]], row: Int, place: Int) -> Bool {
  labels = rows.flat_map(each => each)
  var passed: List<Int> = [4 * row + place]
  loop {
    end = passed[passed.size - 1]
    if end % 2 == 0 { return end % 4 == 0 }
    exit = end - end % 4 + (end + 2) % 4
    next = List
      .filled_by(labels.size, index => index)
      .filter(index => index != exit and labels[index] == labels[exit])[0]
    if next == passed[0] { return passed.sorted()[0] % 4 == 3 }
    passed.push(next)
  }
}

fn swapped(crossings: [Crossing], a: Int, b: Int) -> List<Crossing> {
  relabeled(crossings, label => if label == a { b } else if label == b { a } else { label })
}

// For each loop, the labels on both sides of its lowest. Swapping them is how to reverse it.
fn neighbors(crossings: [Crossing]) -> List<(Int, Int)> {
  tracing.loops(Wiring.of(crossings)).map(each => {
    labels = each.entries.map(end => wiring.label_at(crossings, end) else panic("it has a blank"))
    lowest = labels.find_min_by(label => label) else panic("a loop has a strand")
    (labels[(lowest + 1) % labels.size], labels[(lowest + labels.size - 1) % labels.size])
  })
}

// A crossing has at most two loops, so if any renumbering changes the writhe, one that reverses
// one or two loops does.
fn check_writhe(crossings: [Crossing]) {
  var found = Set.of([writhe_by_hand(crossings)])
  swaps = neighbors(crossings)
  for index, (a, b) in swaps {
    once = swapped(crossings, a, b)
    found.add(writhe_by_hand(once))
    for (c, d) in swaps[..index] { found.add(writhe_by_hand(swapped(once, c, d))) }
  }

  expect writhe_of(crossings) == if found.size == 1 { writhe_by_hand(crossings) } else { none }
}

test "a sketch has its code's writhe, unless a renumbering changes that" (
  size: SketchSize,
  seed: u64,
) {
  check_writhe(recopied(sketch(each(size, 1 + size % 6), seed), seed))
}

test "so does a braid" (first: Twist, rest: List<Twist>, seed: u64) {
  check_writhe(recopied(closed_braid([first] + rest.first_items(each(5, 23))), seed))
}

test "so does a chain of rings, however its rows are written" (turns: [Bool; 4], seed: u64) {
  rings = each(2..=5)
  twists = List.filled_by(2 * (rings - 1), at => Twist { lane: at / 2, is_positive: turns[at / 2] })
  check_writhe(recopied(closed_braid(twists), seed))
}
