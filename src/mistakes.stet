// Finds the entries that can't belong to a flat drawing, and the crossings that may be to blame.
import ./crossing { Crossing, Label }
import ./flatness { Blocked }
import ./wiring { End, Wiring }

pub data Overused { label: Label, ends: List<End> }

pub data Mistakes {
  overused: List<Overused>,
  blocked: List<Blocked>,
  // The crossings that could each be the only cause of `blocked`.
  suspects: List<Size>,
  // Those of the suspects that fit when they're read the other way round.
  reversed: List<Size>,
}

pub fn find(crossings: [Crossing]) -> Mistakes {
  joined = Wiring.of(crossings)
  suspects = flatness.suspects(joined)
  Mistakes {
    overused: wiring.ends_by_label(crossings)
      .filter_map((label, ends) => if ends.size > 2 { Overused { label, ends } } else { none }),
    blocked: flatness.blocked_strands(joined),
    reversed: suspects.filter(index => fits_reversed(crossings, index)),
    suspects,
  }
}

fn fits_reversed(crossings: [Crossing], index: Size) -> Bool {
  var changed = copy crossings
  changed[index].reverse()
  flatness.is_flat(Wiring.of(changed))
}

pub fn Mistakes.is_empty(self) -> Bool { @overused.is_empty() and @blocked.is_empty() }

pub fn Mistakes.blames(self, end: End) -> Bool {
  @overused.any(label => label.ends.has(end))
    or @blocked.any(strand => strand.first == end or strand.second == end)
}

// Reading a crossing clockwise is such an easy slip that it's preferred to other explanations.
pub fn Mistakes.likely_crossings(self) -> [Size] {
  if @reversed.is_empty() { @suspects } else { @reversed }
}
