// The proof that renumbering strands never changes the results. None of this is built.
import ./crossing { Crossing }
import ./jones
import ./results
import ./wiring { Wiring, label_at }

// The two diagrams differ only in the numbers that their strands were given.
spec fn is_renumbering(a: [Crossing], b: [Crossing]) -> Bool {
  a.size == b.size
    and every index in 0..a.size { a[index].under == b[index].under }
    and every end in 0..4 * a.size {
      (label_at(a, end) is none) == (label_at(b, end) is none) and every other in 0..4 * a.size {
        (label_at(a, end) == label_at(a, other)) == (label_at(b, end) == label_at(b, other))
      }
    }
}

pub proof fn renumbering_changes_nothing(a: [Crossing], b: [Crossing]) {
  require is_renumbering(a, b)
  claim if Wiring.of(a) returns _ and Wiring.of(b) returns _ { results.of(a) == results.of(b) }
  claim if Wiring.of(a) returns _ and Wiring.of(b) returns _ {
    every known: results.Results { jones.of(a, known) == jones.of(b, known) }
  }

  if Wiring.of(a) returns first and Wiring.of(b) returns second {
    prove every end in 0..4 * a.size { first.mates[end] == second.mates[end] } by {
      same_mate(a, b, end, first.mates[end], second.mates[end])
    }
  }
}

proof fn same_mate(a: [Crossing], b: [Crossing], end: Int, in_a: Int, in_b: Int) {
  require is_renumbering(a, b), wiring.is_mate(a, end, in_a), wiring.is_mate(b, end, in_b)
  claim in_a == in_b
}
