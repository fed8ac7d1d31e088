// The signs of a diagram's crossings, and the two ways to add them up.
import ./numbering
import ./tracing { Loop }
import ./wiring { End, Wiring, opposite, turned }

// The ends at which the under-strand and the over-strand go into a crossing.
data Directions { under: End, over: End }

// `is_entry` says whether a loop goes in at an end.
fn directions_at(finished: Wiring, crossing: Size, is_entry: fn(End) -> Bool) -> Directions {
  under = finished.under_end(crossing)
  over = turned(under)
  Directions {
    under: if is_entry(under) { under } else { opposite(under) },
    over: if is_entry(over) { over } else { opposite(over) },
  }
}

// It's -1 if the over-strand comes from the right, as one looks along the under-strand. Ends go
// counterclockwise, so that's the next end.
fn Directions.sign(self) -> Int {
  if @over == turned(@under) { -1 } else { 1 }
}

// Adds up the signs of the crossings at which a loop meets itself. Those where two loops meet are
// left out, since their signs depend on which way each is traced, and the entries don't say.
pub fn self_writhe(finished: Wiring, loops: [Loop]) -> Int {
  var loop_by_entry: List<Size?> = List.filled(finished.mates.size, none), total = 0
  for index, traced in loops {
    for entry in traced.entries { loop_by_entry[entry] = index }
  }

  for crossing in 0..finished.crossing_count() {
    ends = directions_at(finished, crossing, end => loop_by_entry[end] is not none)
    if loop_by_entry[ends.under] == loop_by_entry[ends.over] { total += ends.sign() }
  }

  total
}

// Loops that keep their directions relative to each other, however the strands are numbered.
type Group = fixed_loops | free_loop(Size)

// Adds up all the signs, with the loops directed as in the code that `c` gives. Returns none if
// renumbering the strands could change that.
//
// Most loops take their direction from their labels, and reversing one changes the sign of each
// crossing that it shares with another. Results mustn't depend on labels, so there's only a writhe
// if those changes always cancel. Then either direction will do, and no label needs to be read.
pub fn writhe(finished: Wiring) -> Int? {
  entries = group_by_entry(finished)
  var total = 0, between = Map<(Group, Group), Int>()
  for crossing in 0..finished.crossing_count() {
    ends = directions_at(finished, crossing, end => entries.has(end))
    (under, over) = (entries[ends.under], entries[ends.over])
    if under == over {
      total += ends.sign()
    } else {
      between.get_or_insert((under, over), 0) += ends.sign()
      between.get_or_insert((over, under), 0) += ends.sign()
    }
  }

  if between.all((_, sum) => sum == 0) { total } else { none }
}

// Directs each loop, and returns its group under each end at which it goes into a crossing.
fn group_by_entry(finished: Wiring) -> Map<End, Group> {
  var entries = Map<End, Group>()
  for index, traced in tracing.loops(finished) {
    fixed = numbering.fixed_walk(finished, traced.entries)
    group: Group = if fixed is none { :free_loop(index) } else { :fixed_loops }
    for entry in fixed else traced.entries { entries[entry] = group }
  }

  entries
}
