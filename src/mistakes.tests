import random
import ./samples { SketchSize, Twist, closed_braid, diagram, recopied, sketch }

test "each use of a label that's used three times is blamed" {
  found = find(diagram("1 4 2 5, 3 6 4 1, 5 2 6 1"))
  expect found.overused == [Overused { label: 1, ends: [0, 7, 11] }]
  expect List.filled_by(12, end => end).filter(end => found.blames(end)) == [0, 7, 11]
}

test "a crossing of the trefoil that was read clockwise is picked out" {
  var crossings = diagram(samples.left_trefoil)
  index = each(0..3)
  crossings[index].reverse()
  expect find(crossings).likely_crossings() == [index]
}

test "nothing is blamed at any point while a flat drawing is entered" (twists: List<Twist>) {
  var entered = List<Crossing>()
  for index, crossing in closed_braid(twists.first_items(30)) {
    entered.push(Crossing {})
    for place in 0..4 {
      entered[index].strands[place] = crossing.strands[place]
      found = find(entered)
      expect found.is_empty() and found.likely_crossings().is_empty()
    }
  }
}

// Makes up to three slips: a crossing read clockwise, a swap, a wrong label or a blank.
fn miscopied(take crossings: List<Crossing>, seed: u64) -> List<Crossing> {
  var rng = random.new(seed)
  for _ in 0..1 + rng.below(3) {
    other_label = crossings[rng.below(crossings.size)].strands[rng.below(4)]
    edit crossing = crossings[rng.below(crossings.size)]
    match rng.below(4) {
      0 => crossing.reverse()
      1 => crossing.strands.swap(rng.below(4), rng.below(4))
      2 => crossing.strands[rng.below(4)] = other_label
      else => crossing.strands[rng.below(4)] = none
    }
  }

  crossings
}

test "the ends that are blamed are those of the mistakes" (size: SketchSize, seed: u64) {
  found = find(miscopied(recopied(sketch(size, seed), seed), seed))
  for end in 0..4 * size {
    is_overused = found.overused.any(label => label.ends.has(end))
    is_blocked = found.blocked.any(strand => strand.first == end or strand.second == end)
    expect found.blames(end) == (is_overused or is_blocked)
  }
}

test "a hint is given exactly when following it leaves no mistake" (size: SketchSize, seed: u64) {
  crossings = miscopied(recopied(sketch(size, seed), seed), seed)
  found = find(crossings)
  has_blocked = not found.blocked.is_empty()
  var removable = List<Size>(), reversible = List<Size>()
  for index in 0..size {
    var removed = copy crossings, reversed = copy crossings
    _ = removed.remove(index)
    reversed[index].reverse()
    if has_blocked and find(removed).is_empty() { removable.push(index) }
    if has_blocked and find(reversed).is_empty() { reversible.push(index) }
  }

  // The suspects have to be right even where a reversal is the better hint.
  expect find_suspects(crossings, Wiring.of(crossings)) == removable
  if not reversible.is_empty() {
    expect found.hint == :read_clockwise(reversible)
  } else if not removable.is_empty() {
    expect found.hint == :suspects(removable)
  } else {
    expect found.hint is none
  }
}
