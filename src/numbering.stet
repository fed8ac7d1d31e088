// Numbers a diagram's strands as the knot tables do, since other tools read directions from labels.
import ./crossing { Crossing, Label }
import ./flatness
import ./sphere
import ./tracing
import ./wiring { End, Wiring, crossing_of, label_at, opposite, place_of, turned }

// Returns the same crossings in the same order. The strands are numbered along each loop, and each
// crossing begins at its incoming under-strand.
pub fn as_in_tables(crossings: [Crossing]) -> List<[Label; 4]>? {
  claim (result is not none)
    == (crossings.size > 0 and sphere.is_drawing(Wiring.of(crossings).mates))

  joined = Wiring.of(crossings)
  if not flatness.is_finished(joined) { return none }
  walks = tracing.loops(joined)
    .map(each => directed(crossings, joined, each.entries))
    .sorted_by(walk => label_of(crossings, walk[0]))

  var numbers: List<Label> = List.filled(joined.mates.size, 0)
  var incoming: List<End> = List.filled(crossings.size, 0)
  for index, entry in walks.flat_map(walk => walk) {
    numbers[entry] = index + 1
    numbers[joined.mates[entry]] = index + 1
    if is_under(joined, entry) { incoming[crossing_of(entry)] = entry }
  }

  incoming.map(end => {
    far = opposite(end)
    [numbers[end], numbers[turned(end)], numbers[far], numbers[turned(far)]]
  })
}

// A walk has the end at which each strand of a loop goes into a crossing. This returns the one that
// starts at the loop's lowest label and heads the right way.
fn directed(crossings: [Crossing], joined: Wiring, traced: [End]) -> List<End> {
  if fixed_walk(joined, traced) is some(walk) { return from_lowest(crossings, walk) }
  forward = from_lowest(crossings, traced)
  backward = from_lowest(crossings, turned_back(joined, traced))
  is_forward = label_of(crossings, forward[1]) < label_of(crossings, backward[1])
  if is_forward { forward } else { backward }
}

// A loop of two strands heads the way that its first underpass is written. Any other has no fixed
// direction, since that's up to its labels.
pub fn fixed_walk(joined: Wiring, traced: [End]) -> List<End>? {
  if traced.size > 2 { return none }

  // Two strands that never pass underneath have the same code either way.
  underpass = traced.filter(entry => is_under(joined, entry)).min() else return copy traced
  is_forward = underpass == joined.under_end(crossing_of(underpass))
  if is_forward { copy traced } else { turned_back(joined, traced) }
}

fn turned_back(joined: Wiring, walk: [End]) -> List<End> {
  walk.reversed().map(entry => joined.mates[entry])
}

fn from_lowest(crossings: [Crossing], walk: [End]) -> List<End> {
  start = walk.find_min_by(entry => label_of(crossings, entry)) else panic("a loop has a strand")
  walk[start..] + walk[..start]
}

fn is_under(joined: Wiring, end: End) -> Bool { joined.unders[crossing_of(end)].has(place_of(end)) }

fn label_of(crossings: [Crossing], end: End) -> Label {
  label_at(crossings, end) else panic("a finished diagram has no blanks")
}
