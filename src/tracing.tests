import ./samples { Twist, closed_braid, wired }

fn region_sizes(code: Str) -> List<Int> {
  regions(wired(code)).map(region => region.border.size).sorted()
}

expect loops(wired(samples.left_trefoil)) == [Loop { entries: [0, 9, 4, 1, 8, 5], is_closed: true }]
expect loops(wired(samples.hopf_link)).size == 2
expect loops(wired(samples.borromean_rings)).size == 3
expect region_sizes(samples.left_trefoil) == [2, 2, 2, 3, 3]
expect region_sizes("1 1 2 2") == [1, 1, 2]
expect piece_count(wired("1 1 2 2, 3 3 4 4")) == 2

test "a partial diagram has open loops, and the regions that are closed so far" {
  partial = wired("1 4 2 5, 3 6 4 1")
  expect loops(partial)
    == [Loop { entries: [2, 7], is_closed: false }, Loop { entries: [3, 6], is_closed: false }]
  expect regions(partial).filter(region => region.is_closed).map(region => region.border)
    == [[1, 7]]
}

test "blank entries, and labels that are used three times, join nothing" {
  expect wired("_ _ 1 1, 1 2 2 _").mates == [0, 1, 2, 3, 4, 6, 5, 7]
}

test "a closed braid has a loop for each cycle of its strings" (twists: List<Twist>) {
  var order = [0, 1, 2, 3, 4]
  for twist in twists { order.swap(twist.lane, twist.lane + 1) }

  var cycles = 0
  for start in 0..5 {
    var string = order[start]
    while string > start { string = order[string] }
    if string == start and twists.any(twist => start - twist.lane is 0 | 1) { cycles += 1 }
  }

  traced = loops(Wiring.of(closed_braid(twists)))
  expect traced.size == cycles and traced.all(each => each.is_closed)
}

test "a flat piece has two more regions than crossings" (twists: List<Twist>) {
  braid = Wiring.of(closed_braid(twists))
  expect regions(braid).size == twists.size + 2 * piece_count(braid)
}
