// Diagrams for the tests: some from the knot tables, and any number made from braids.
import ./crossing { Crossing, Label }

// Reads the notation of the knot tables, in which the first and third strands pass underneath.
// Commas separate the crossings, and _ is a blank entry.
pub fn diagram(code: Str) -> List<Crossing> {
  code.split(',').map(row => {
    var crossing = Crossing {}
    for place, word in row.words().list() {
      if word.to_int() is some(label) { crossing.strands[place] = label }
    }

    crossing
  })
}

pub const left_trefoil = "1 4 2 5, 3 6 4 1, 5 2 6 3"
pub const figure_eight = "4 2 5 1, 8 6 1 5, 6 3 7 4, 2 7 3 8"
pub const hopf_link = "4 1 3 2, 2 3 1 4"
pub const borromean_rings = "6 1 7 2, 12 8 9 7, 4 12 1 11, 10 5 11 6, 8 4 5 3, 2 9 3 10"

// A braid has five strings, and a twist crosses the one in `lane` with the next.
pub data Twist { lane: Lane, is_positive: Bool }
pub type Lane = Int where 0 <= it <= 3

// Joins the top of a braid to its bottom, which always gives a flat drawing. A string that no twist
// touches is left out.
pub fn closed_braid(twists: [Twist]) -> List<Crossing> {
  var top: List<Label> = [0, 1, 2, 3, 4], crossings = List<Crossing>()
  for index, twist in twists {
    (left, right) = (5 + 2 * index, 6 + 2 * index)
    crossings.push(Crossing {
      strands: [top[twist.lane], top[twist.lane + 1], right, left],
      under: if twist.is_positive { :second_and_fourth } else { :first_and_third },
    })

    top[twist.lane] = left
    top[twist.lane + 1] = right
  }

  relabeled(crossings, label => top.find(label) else label)
}

pub fn relabeled(crossings: [Crossing], new_label: fn(Label) -> Label) -> List<Crossing> {
  var result = copy crossings
  for edit crossing in result {
    for edit strand in crossing.strands { strand = strand.map(label => new_label(label)) }
  }

  result
}
