// The writhe of a diagram, with its loops directed as in the code that `c` gives.
//
// Most loops take that direction from their labels, and reversing one changes the sign of each
// crossing that it shares with another. Results mustn't depend on labels, so there's only a writhe
// if those changes always cancel. Then either direction will do, and no label needs to be read.
import ./numbering
import ./tracing
import ./wiring { End, Wiring, opposite, turned }

// Loops that keep their directions relative to each other, however the strands are numbered.
type Group = fixed_loops | free_loop(Size)

// Returns none if renumbering the strands could change the writhe.
pub fn of(finished: Wiring) -> Int? {
  entries = group_by_entry(finished)
  var writhe = 0, between = Map<(Group, Group), Int>()
  for crossing in 0..finished.crossing_count() {
    end = finished.under_end(crossing)
    under = if entries.has(end) { end } else { opposite(end) }

    // Ends go counterclockwise, so this is on the right as one looks along the under-strand.
    right = turned(under)
    (over, sign) = if entries.has(right) { (right, -1) } else { (opposite(right), 1) }
    if entries[under] == entries[over] {
      writhe += sign
    } else {
      between.get_or_insert((entries[under], entries[over]), 0) += sign
      between.get_or_insert((entries[over], entries[under]), 0) += sign
    }
  }

  if between.all((_, sum) => sum == 0) { writhe } else { none }
}

// Directs each loop, and returns its group under each end at which it goes into a crossing.
fn group_by_entry(finished: Wiring) -> Map<End, Group> {
  var entries = Map<End, Group>()
  for index, traced in tracing.loops(finished) {
    fixed = numbering.fixed_walk(finished, traced.entries)
    group: Group = if fixed is none { :free_loop(index) } else { :fixed_loops }
    for entry in fixed else traced.entries { entries[entry] = group }
  }

  entries
}
