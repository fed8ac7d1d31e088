// A diagram with its labels taken off: which ends are joined, and which pass underneath. All that's
// computed about a diagram starts from here, so none of it can depend on the numbering.
import ./crossing { Crossing, Label, Place, Under }
import ./sphere

// Where a strand meets a crossing. Crossing c has the ends 4c to 4c + 3, one for each place.
pub type End = Size

pub fn end_at(crossing: Size, place: Place) -> End { 4 * crossing + place }
pub fn crossing_of(end: End) -> Size { end / 4 }
pub fn place_of(end: End) -> Place { end % 4 }

// The next end counterclockwise around the same crossing.
pub fn turned(end: End) -> End { end - end % 4 + (end + 1) % 4 }

// The end that's straight across the same crossing.
pub fn opposite(end: End) -> End { end - end % 4 + (end + 2) % 4 }

pub fn label_at(crossings: [Crossing], end: End) -> Label? {
  // Many claims read labels through this.
  claim result == crossings[end / 4].strands[end % 4]

  crossings[crossing_of(end)].strands[place_of(end)]
}

// Returns the ends that have each label, in the order of the form.
pub fn ends_by_label(crossings: [Crossing]) -> Map<Label, List<End>> {
  claim lists_ends(result, crossings, 4 * crossings.size)

  var ends = Map<Label, List<End>>()
  for end in 0..4 * crossings.size {
    invariant lists_ends(ends, crossings, end)

    if label_at(crossings, end) is some(label) { ends.get_or_insert(label, []).push(end) }
  }

  ends
}

// Each of the first `count` ends is listed once under its label, and nothing else is listed.
spec fn lists_ends(ends: Map<Label, List<End>>, crossings: [Crossing], count: Int) -> Bool {
  count <= 4 * crossings.size
    and every end in 0..count {
      if label_at(crossings, end) is some(label) { ends.has(label) and ends[label].has(end) }
    }
    and every label, listed in ends {
      every i in 0..listed.size {
        listed[i] < count
          and label_at(crossings, listed[i]) == label
          and every j in 0..i { listed[j] < listed[i] }
      }
    }
}

// These two ends have the same label, and no third end has it.
pub spec fn are_paired(crossings: [Crossing], first: Int, second: Int) -> Bool {
  0 <= first < 4 * crossings.size
    and 0 <= second < 4 * crossings.size
    and first != second
    and label_at(crossings, first) is not none
    and every end in 0..4 * crossings.size {
      (label_at(crossings, end) == label_at(crossings, first)) == (end == first or end == second)
    }
}

pub type Wiring {
  // The other end of each end's strand. An end that's joined to nothing is loose, and its own mate.
  pub readonly mates: List<End>,
  pub readonly unders: List<Under>,
}
  claim @mates.size == 4 * @unders.size and sphere.are_mates(@mates)

// Two ends are joined if they're the only two with their label.
pub fn Wiring.of(crossings: [Crossing]) -> Wiring {
  claim result.mates.size == 4 * crossings.size
  claim every end, mate in result.mates { is_mate(crossings, end, mate) }
  claim result.unders == crossings.map(crossing => crossing.under)

  ends = ends_by_label(crossings)
  mates: List<End> = List.filled_by(4 * crossings.size, end => find_mate(crossings, ends, end))
  Wiring { mates, unders: crossings.map(crossing => crossing.under) }
}

pub spec fn is_mate(crossings: [Crossing], end: Int, mate: Int) -> Bool {
  if mate == end {
    every other in 0..4 * crossings.size { not are_paired(crossings, end, other) }
  } else {
    are_paired(crossings, end, mate)
  }
}

fn find_mate(crossings: [Crossing], ends: Map<Label, List<End>>, end: End) -> End {
  proved require end < 4 * crossings.size and lists_ends(ends, crossings, 4 * crossings.size)
  claim is_mate(crossings, end, result)

  label = label_at(crossings, end) else return end
  [first, second] = ends[label] else return end
  if end == first { second } else { first }
}

pub fn Wiring.crossing_count(self) -> Size { @unders.size }
pub fn Wiring.is_loose(self, end: End) -> Bool { @mates[end] == end }

pub fn Wiring.has_loose_end(self) -> Bool {
  any end in 0..@mates.size { @mates[end] == end }
}

// Returns one of the two ends that pass underneath at this crossing.
pub fn Wiring.under_end(self, crossing: Size) -> End {
  end_at(crossing, if @unders[crossing].has(0) { 0 } else { 1 })
}

// Returns the wiring without the strands at these ends.
pub fn Wiring.cut(self, is_cut: fn(End) -> Bool) -> Wiring {
  mates: List<End> = List.filled_by(@mates.size, end => {
    if is_cut(end) or is_cut(@mates[end]) { end } else { @mates[end] }
  })

  Wiring { mates, unders: @unders }
}
