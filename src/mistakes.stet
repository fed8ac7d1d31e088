// Finds the entries that can't belong to a flat drawing, and the crossings that may be to blame.
import ./crossing { Crossing, Label }
import ./euler
import ./flatness { Blocked }
import ./sphere
import ./wiring { End, Wiring, label_at }

// The search for suspects may check the whole diagram again for each crossing.
pub const max_crossings_for_hints = 1000

pub data Overused { label: Label, ends: List<End> }

// What may be the cause, when a strand is blocked.
pub type Hint =
  | read_clockwise(List<Size>)  // Reversing any of these crossings would leave no mistake at all.
  | suspects(List<Size>)        // Removing any of these would.
  | too_large                   // The diagram is too large to look for them.

pub data Mistakes {
  overused: List<Overused>,
  blocked: List<Blocked>,
  // The ends of both. Every end of the diagram is looked up here, and thousands may be blamed.
  blamed: Set<End>,
  hint: Hint?,
}

pub fn find(crossings: [Crossing]) -> Mistakes {
  claim result.overused.is_empty() == not has_third_use(crossings)
  claim result.blocked.is_empty() == euler.is_sound(Wiring.of(crossings).mates)

  // Nothing is marked while there's some way to finish the diagram.
  claim if can_be_finished(crossings) {
    result.is_empty()
      and result.likely_crossings().is_empty()
      and every end: End { not result.blames(end) }
  }

  joined = Wiring.of(crossings)
  proof nothing_to_blame(crossings, joined.mates)

  (overused, blocked) = (overused_labels(crossings), flatness.blocked_strands(joined))
  hint = if blocked.is_empty() { none } else { find_hint(crossings, joined) }
  Mistakes { blamed: blamed_ends(overused, blocked), overused, blocked, hint }
}

// Reading a crossing clockwise is such an easy slip that it's preferred to other explanations.
fn find_hint(crossings: [Crossing], joined: Wiring) -> Hint? {
  if crossings.size > max_crossings_for_hints { return :too_large }
  suspects = find_suspects(crossings, joined)
  reversed = suspects.filter(index => fits_reversed(crossings, index))
  if not reversed.is_empty() { return :read_clockwise(reversed) }
  if suspects.is_empty() { none } else { :suspects(suspects) }
}

// The wiring leaves out labels that are used too often, so it only narrows the search.
fn find_suspects(crossings: [Crossing], joined: Wiring) -> List<Size> {
  flatness.suspects(joined).filter(index => fits_without(crossings, index))
}

spec fn can_be_finished(crossings: [Crossing]) -> Bool {
  any whole: List<Crossing> {
    any mates: List<Int> { is_way_to_finish(crossings, whole, mates) }
  }
}

// `whole` is the same diagram with its blanks filled and perhaps more crossings. It uses each label
// at exactly two ends, which `mates` pairs, and it can be drawn on a sphere.
spec fn is_way_to_finish(crossings: [Crossing], whole: [Crossing], mates: [Int]) -> Bool {
  mates.size == 4 * whole.size
    and is_start_of(crossings, whole)
    and every end in 0..mates.size { wiring.are_paired(whole, end, mates[end]) }
    and sphere.is_drawing(mates)
}

spec fn is_start_of(crossings: [Crossing], whole: [Crossing]) -> Bool {
  crossings.size <= whole.size and every end in 0..4 * crossings.size {
    label_at(crossings, end) is none or label_at(crossings, end) == label_at(whole, end)
  }
}

spec fn has_third_use(crossings: [Crossing]) -> Bool {
  any third in 0..4 * crossings.size {
    any second in 0..third {
      any first in 0..second {
        label_at(crossings, first) is not none
          and label_at(crossings, first) == label_at(crossings, second)
          and label_at(crossings, first) == label_at(crossings, third)
      }
    }
  }
}

fn overused_labels(crossings: [Crossing]) -> List<Overused> {
  claim result.is_empty() == not has_third_use(crossings)

  wiring.ends_by_label(crossings)
    .filter_map((label, ends) => if ends.size > 2 { Overused { label, ends } } else { none })
}

fn blamed_ends(overused: [Overused], blocked: [Blocked]) -> Set<End> {
  claim if overused.is_empty() and blocked.is_empty() { result.is_empty() }

  var ends = Set<End>()
  for label in overused { ends.extend(label.ends) }
  for strand in blocked { ends.extend([strand.first, strand.second]) }
  ends
}

fn fits(crossings: [Crossing]) -> Bool {
  overused_labels(crossings).is_empty() and flatness.is_flat(Wiring.of(crossings))
}

fn fits_without(crossings: [Crossing], index: Size) -> Bool {
  fits(crossings[..index] + crossings[index + 1..])
}

fn fits_reversed(crossings: [Crossing], index: Size) -> Bool {
  var changed = copy crossings
  changed[index].reverse()
  fits(changed)
}

pub fn Mistakes.is_empty(self) -> Bool { @overused.is_empty() and @blocked.is_empty() }

pub fn Mistakes.blames(self, end: End) -> Bool { @blamed.has(end) }

// The crossings that get a ? in the form.
pub fn Mistakes.likely_crossings(self) -> [Size] {
  match @hint {
    some(:read_clockwise(crossings) | :suspects(crossings)) => crossings
    some(:too_large) | none => []
  }
}

proof fn nothing_to_blame(crossings: [Crossing], so_far: [Int]) {
  require so_far.size == 4 * crossings.size and sphere.are_mates(so_far)
  require every end, mate in so_far { wiring.is_mate(crossings, end, mate) }
  claim if can_be_finished(crossings) { euler.is_sound(so_far) and not has_third_use(crossings) }

  prove every whole: List<Crossing> {
    every mates: List<Int> {
      if is_way_to_finish(crossings, whole, mates) {
        euler.is_sound(so_far) and not has_third_use(crossings)
      }
    }
  } by {
    prove every end in 0..so_far.size { so_far[end] == end or so_far[end] == mates[end] } by {
      same_strand(crossings, whole, end, so_far[end], mates[end])
    }

    euler.parts_are_sound(so_far, mates)
  }
}

proof fn same_strand(crossings: [Crossing], whole: [Crossing], end: Int, so_far: Int, mate: Int) {
  require is_start_of(crossings, whole),
    wiring.is_mate(crossings, end, so_far),
    wiring.are_paired(whole, end, mate)
  claim so_far == end or so_far == mate
}
