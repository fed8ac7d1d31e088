// The Jones polynomial, as the knot tables give it. Matches don't use it, so it isn't worked out
// with the results of each entry in the notebook.
import ./crossing { Crossing }
import ./polynomial { Polynomial }
import ./results { Results }
import ./signs
import ./wiring { Wiring }

// The polynomial is kept in A, where its powers are whole, and is only written in t.
pub data Jones { writhe: Int, in_a: Polynomial }

// `known` has the diagram's other results. Returns none if the writhe is up to the numbering.
pub fn of(crossings: [Crossing], known: Results) -> Jones? {
  claim result?.writhe == signs.writhe(Wiring.of(crossings))
  claim if result is some(jones) {
    results.is_untwisted(jones.in_a, known.bracket, jones.writhe)
  }

  writhe = try signs.writhe(Wiring.of(crossings))
  Jones { writhe, in_a: results.untwisted(known.bracket, writhe) }
}
