// Traces the loops and regions of a diagram, which needn't be complete.
import graph { UnionFind }
import ./wiring { End, Wiring, crossing_of, opposite, turned }

// A walk that goes straight through each crossing. `entries` has the ends at which it goes in. If
// it isn't closed, it runs from one loose end to another.
pub data Loop { entries: List<End>, is_closed: Bool }

// A walk around one region. `border` has an end of each strand on the way, and each loose end that
// reaches into the region.
pub data Region { border: List<End>, is_closed: Bool }

pub fn loops(wiring: Wiring) -> List<Loop> {
  var found = List<Loop>(), is_traced = List.filled(wiring.mates.size, false)

  // The open ones go first, so that none of them is begun in its middle.
  for is_closed in [false, true] {
    for start in 0..wiring.mates.size {
      if is_traced[start] or wiring.is_loose(start) == is_closed { continue }
      var entries = List<End>(), end = start
      while not is_traced[end] {
        entries.push(end)
        is_traced[end] = true
        is_traced[opposite(end)] = true
        end = wiring.mates[opposite(end)]
      }

      found.push(Loop { entries, is_closed })
    }
  }

  found
}

// Each piece of the diagram is traced as if it were alone on the sphere, since the entries don't
// say which region of one piece another lies in.
pub fn regions(wiring: Wiring) -> List<Region> {
  var found = List<Region>(), is_traced = List.filled(wiring.mates.size, false)
  for start in 0..wiring.mates.size {
    if is_traced[start] { continue }
    var border = List<End>(), end = start
    while not is_traced[end] {
      border.push(end)
      is_traced[end] = true
      end = turned(wiring.mates[end])
    }

    found.push(Region { is_closed: not border.any(each => wiring.is_loose(each)), border })
  }

  found
}

// Counts the groups of crossings that no strand connects.
pub fn piece_count(wiring: Wiring) -> Size {
  var pieces = UnionFind.new(), count = wiring.crossing_count()
  for end, mate in wiring.mates {
    if pieces.union(crossing_of(end), crossing_of(mate)) { count -= 1 }
  }

  count
}
