import ./samples { Twist, closed_braid, diagram }

test "each use of a label that's used three times is blamed" {
  found = find(diagram("1 4 2 5, 3 6 4 1, 5 2 6 1"))
  expect found.overused == [Overused { label: 1, ends: [0, 7, 11] }]
  expect List.filled_by(12, end => end).filter(end => found.blames(end)) == [0, 7, 11]
}

test "a crossing of the trefoil that was read clockwise is picked out" {
  var crossings = diagram(samples.left_trefoil)
  index = each(0..3)
  crossings[index].reverse()
  expect find(crossings).likely_crossings() == [index]
}

test "nothing is blamed at any point while a flat drawing is entered" (twists: List<Twist>) {
  var entered = List<Crossing>()
  for index, crossing in closed_braid(twists.first_items(30)) {
    entered.push(Crossing {})
    for place in 0..4 {
      entered[index].strands[place] = crossing.strands[place]
      found = find(entered)
      expect found.is_empty() and found.likely_crossings().is_empty()
    }
  }
}
