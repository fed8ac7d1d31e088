// Sample knots for the tests: some from the knot tables, and any number of braids and sketches.
import random
import ./crossing { Crossing, Label }
import ./results { Results }
import ./wiring { Wiring }

// Reads the notation of the knot tables, in which the first and third strands pass underneath.
// Commas separate the crossings, and _ is a blank entry.
pub fn diagram(code: Str) -> List<Crossing> {
  code.split(',').map(row => {
    var crossing = Crossing {}
    for place, word in row.words().list() {
      if word.to_int() is some(label) { crossing.strands[place] = label }
    }

    crossing
  })
}

pub fn wired(code: Str) -> Wiring { Wiring.of(diagram(code)) }

pub fn known(crossings: [Crossing]) -> Results {
  :known(found) = results.of(crossings) else panic("it has no results")
  found
}

pub const left_trefoil = "1 4 2 5, 3 6 4 1, 5 2 6 3"
pub const figure_eight = "4 2 5 1, 8 6 1 5, 6 3 7 4, 2 7 3 8"
pub const hopf_link = "4 1 3 2, 2 3 1 4"
pub const solomons_link = "6 1 7 2, 8 3 5 4, 2 5 3 6, 4 7 1 8"
pub const borromean_rings = "6 1 7 2, 12 8 9 7, 4 12 1 11, 10 5 11 6, 8 4 5 3, 2 9 3 10"

// Returns the keys that enter these rows, which are also a code of bare labels. It leaves out which
// strands pass underneath.
pub fn keys_for(crossings: [Crossing]) -> Text {
  crossings.flat_map(crossing => labels_of(crossing)).map(label => "{label} ").join("")
}

// These are keys, for the tests of the screen.
pub const trefoil = keys_for(diagram(left_trefoil))
pub const kink = keys_for(diagram("1 1 2 2"))

pub fn trefoil_above(base: Int) -> Text {
  keys_for(relabeled(diagram(left_trefoil), label => base + label))
}

// The keys for two strings that twist around each other this many times.
pub fn twisted_pair(count: Size) -> Text {
  List.filled_by(4 * count, at => "{(2 * (at / 4) + [0, 1, 3, 2][at % 4]) % (2 * count)} ").join("")
}

// Loops that don't meet, each with one kink.
pub fn separate_kinks(count: Size, first_label: Label = 0) -> List<Crossing> {
  List.filled_by(count, index => {
    label = first_label + 2 * index
    Crossing { strands: [label, label, label + 1, label + 1] }
  })
}

pub const table_lines: List<Text> = [
  "3_1: [[1,5,2,4],[3,1,4,6],[5,3,6,2]]",
  "",
  "4_1\t[[4,2,5,1],[8,6,1,5],[6,3,7,4],[2,7,3,8]]",
  "p. 12: Hopf: X[4,1,3,2], X[2,3,1,4]",
]

// To build names from. Some are wide, one is made of two characters, and the last two are drawn as
// something else.
pub const name_pieces = ["a", "Trefoil", " 3_1", "結び目", "e\u{301}", "🪢", "\t", "\n"]

// A braid has five strings, and a twist crosses the one in `lane` with the next.
pub data Twist { lane: Lane, is_positive: Bool }
pub type Lane = Int where 0 <= it <= 3

pub fn twist(lane: Lane, is_positive: Bool = true) -> Twist { Twist { lane, is_positive } }

// Joins the top of a braid to its bottom, which always gives a flat drawing. A string that no twist
// touches is left out.
pub fn closed_braid(twists: [Twist]) -> List<Crossing> {
  var top: List<Label> = [0, 1, 2, 3, 4], crossings = List<Crossing>()
  for index, twist in twists {
    (left, right) = (5 + 2 * index, 6 + 2 * index)
    crossings.push(Crossing {
      strands: [top[twist.lane], top[twist.lane + 1], right, left],
      under: if twist.is_positive { :second_and_fourth } else { :first_and_third },
    })

    top[twist.lane] = left
    top[twist.lane + 1] = right
  }

  relabeled(crossings, label => top.find(label) else label)
}

pub fn relabeled(crossings: [Crossing], new_label: fn(Label) -> Label) -> List<Crossing> {
  var result = copy crossings
  for edit crossing in result {
    for edit strand in crossing.strands { strand = strand.map(label => new_label(label)) }
  }

  result
}

// How many crossings a sketch has, up to the most that have results.
pub type SketchSize = Int where 1 <= it <= 24

// Draws any flat diagram, and not only a braid. It keeps a ring of strands that reach outward, and
// puts each crossing on up to four of them that are side by side, so no two strands ever meet.
pub fn sketch(size: Size, seed: u64) -> List<Crossing> {
  var rng = random.new(seed), ring = List<Label>(), crossings = List<Crossing>()
  width = 4 + 2 * rng.below(5)
  for index in 0..size {
    // The ring grows to about that width, and shrinks again in time for the last crossing.
    is_growing = ring.size < min(width, 2 * (size - index))
    usual = if is_growing { 1 + rng.below(2) } else { 2 + rng.below(2) }
    met = take_neighbors(edit ring, if rng.below(12) == 0 { rng.below(5) } else { usual }, edit rng)
    fresh: List<Label> = List.filled_by(4 - met.size, place => 4 * index + place)
    [a, b, c, d] = (met + fresh.reversed()) else panic("a crossing has four strands")
    ring.append(fresh)

    // Strands mostly go over and under by turns, or most of the crossings would cancel.
    var crossing = Crossing { strands: [a, b, c, d] }
    if crossings.get(a / 4) is some(earlier) and earlier.strands.find(a) is some(place) {
      if earlier.under.has(place) { crossing.switch() }
    }

    if rng.below(8) == 0 { crossing.switch() }
    crossings.push(crossing)
  }

  while take_neighbors(edit ring, 2, edit rng) is [kept, merged] {
    crossings = relabeled(crossings, label => if label == merged { kept } else { label })
  }

  crossings
}

// Turns the ring at random, and takes up to `count` strands from its end.
fn take_neighbors(edit ring: List<Label>, count: Int, edit rng: random.Rng) -> List<Label> {
  turn = rng.below(ring.size + 1)
  ring = ring[turn..] + ring[..turn]
  ring.split_off(max(ring.size - count, 0))
}

// The same drawing, with other numbers, another order of crossings, and other first strands.
pub fn recopied(original: [Crossing], seed: u64) -> List<Crossing> {
  var rng = random.new(seed)
  var numbers: List<Int> = List.filled_by(4 * original.size + 5, index => 1000 * index)
  rng.shuffle(edit numbers)

  var copied = relabeled(original, label => numbers[label])
  rng.shuffle(edit copied)
  for edit crossing in copied {
    for _ in 0..rng.below(4) {
      [a, b, c, d] = crossing.strands
      crossing.strands = [b, c, d, a]
      crossing.switch()
    }
  }

  copied
}

// The labels of a crossing that has no blanks.
pub fn labels_of(crossing: Crossing) -> [Int; 4] {
  [some(a), some(b), some(c), some(d)] = crossing.strands else panic("it has a blank")
  [a, b, c, d]
}
