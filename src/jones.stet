// The Jones polynomial, as the knot tables give it. Matches don't use it, so it isn't worked out
// with the results of each entry in the notebook.
import ./crossing { Crossing }
import ./polynomial { Polynomial }
import ./results { Results }
import ./wiring { Wiring }
import ./writhe

// The polynomial is kept in A, where its powers are whole, and is only written in t.
pub data Jones { writhe: Int, in_a: Polynomial }

// `known` has the diagram's other results. Returns none if the writhe is up to the numbering.
pub fn of(crossings: [Crossing], known: Results) -> Jones? {
  claim result?.writhe == writhe.of(Wiring.of(crossings))
  claim if result is some(jones) {
    results.is_untwisted(jones.in_a, known.bracket, jones.writhe)
  }

  signs = try writhe.of(Wiring.of(crossings))
  Jones { writhe: signs, in_a: results.untwisted(known.bracket, signs) }
}
