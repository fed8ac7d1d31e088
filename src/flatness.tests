import random
import ./crossing { Crossing }
import ./samples { SketchSize, Twist, closed_braid, diagram, recopied, sketch, wired }
import ./tracing

expect is_finished(wired(each(samples.left_trefoil, samples.borromean_rings, "0 0 7 7")))
expect not is_finished(Wiring.of([]))
expect not is_finished(wired(each("1 1 2 _", "1 1 2 3", "1 1 1 1", "1 1 2 2, _ _ _ _", "1 2 1 2")))

expect blocked_strands(wired("1 _ 1 _"))
  == [Blocked { first: 0, second: 2, obstacle: :odd_loose_ends }]

// Strands 1 and 2 make a ring, and strand 3 has one end inside it and one outside.
expect blocked_strands(wired("1 _ 2 3, 1 _ 2 3"))
  == [Blocked { first: 3, second: 7, obstacle: :different_regions }]

test "the suspects are the crossings without which the rest are flat" {
  expect suspects(wired("1 1 2 2, 3 4 3 4, 5 5 6 6")) == [1]
  expect suspects(wired("1 2 1 2, 3 4 3 4")).is_empty()

  // The first crossing was read clockwise, but any two of the three can be drawn.
  expect suspects(wired("1 5 2 4, 3 6 4 1, 5 2 6 3")) == [0, 1, 2]
  expect suspects(wired(samples.left_trefoil)).is_empty()
}

// Euler's formula for a complete diagram, which has twice as many strands as crossings.
fn fits_on_spheres(complete: Wiring) -> Bool {
  tracing.regions(complete).size == complete.crossing_count() + 2 * tracing.piece_count(complete)
}

// Tries every way to join the blank ends, and returns whether any fits on a sphere.
fn can_be_completed(crossings: [Crossing]) -> Bool {
  blanks = List
    .filled_by(4 * crossings.size, end => end)
    .filter(end => wiring.label_at(crossings, end) is none)
  first = blanks.first() else return fits_on_spheres(Wiring.of(crossings))
  blanks[1..].any(second => can_be_completed(joined(crossings, first, second)))
}

fn joined(crossings: [Crossing], first: End, second: End) -> List<Crossing> {
  var result = copy crossings
  for end in [first, second] { result[end / 4].strands[end % 4] = first }
  result
}

// Visits each way to join some of the ends from `from` on, and returns how many there were.
fn check_all_from(crossings: [Crossing], from: End) -> Int {
  if from == 4 * crossings.size {
    expect is_flat(Wiring.of(crossings)) == can_be_completed(crossings)
    return 1
  }

  var count = check_all_from(crossings, from + 1)
  if wiring.label_at(crossings, from) is not none { return count }
  for second in from + 1..4 * crossings.size {
    if wiring.label_at(crossings, second) is none {
      count += check_all_from(joined(crossings, from, second), from + 1)
    }
  }

  count
}

test "every diagram of three crossings is flat exactly if some completion fits on a sphere" {
  set_time_limit(120s)
  expect check_all_from(List.filled(3, Crossing {}), 0) == 140_152
}

test "a diagram that's flat so far can always be finished" (size: SketchSize, seed: u64) {
  set_time_limit(120s)
  var rng = random.new(seed), crossings = List.filled(size, Crossing {})
  var blanks: List<End> = List.filled_by(4 * size, end => end)
  rng.shuffle(edit blanks)
  while blanks.pop() is some(first) {
    at = blanks.find_where(second => is_flat(Wiring.of(joined(crossings, first, second))))
    crossings = joined(crossings, first, blanks.remove(at else panic("no strand can be drawn")))
  }

  expect is_finished(Wiring.of(crossings)) and fits_on_spheres(Wiring.of(crossings))
}

test "no part of a flat drawing is blamed" (twists: List<Twist>, blanks: List<u8>) {
  braid = Wiring.of(closed_braid(twists))
  expect is_finished(braid) == not twists.is_empty()
  expect is_flat(braid.cut(end => blanks.any(blank => blank == end)))
}

test "no part of a sketch is blamed" (size: SketchSize, seed: u64, blanks: List<u8>) {
  drawn = Wiring.of(recopied(sketch(2 * size, seed), seed))
  expect is_finished(drawn) and fits_on_spheres(drawn)
  expect is_flat(drawn.cut(end => blanks.any(blank => blank == end)))
}

test "two entries swapped in a braid" (twists: List<Twist>, at: u8, a: u8, b: u8) {
  if not twists.is_empty() { check_swap(closed_braid(twists), at, a, b) }
}

test "two entries swapped in a sketch" (size: SketchSize, seed: u64, at: u8, a: u8, b: u8) {
  check_swap(recopied(sketch(size, seed), seed), at, a, b)
}

fn check_swap(take crossings: List<Crossing>, at: u8, a: u8, b: u8) {
  culprit = Int(at) % crossings.size
  crossings[culprit].strands.swap(a % 4, b % 4)
  damaged = Wiring.of(crossings)
  expect is_flat(damaged) == fits_on_spheres(damaged)
  if is_flat(damaged) { return }

  expect suspects(damaged).has(culprit)
  for index in 0..crossings.size {
    var others = copy crossings
    _ = others.remove(index)
    expect suspects(damaged).has(index) == is_flat(Wiring.of(others))
  }

  blocked = blocked_strands(damaged)
  expect is_flat(damaged.cut(end => blocked.any(strand => strand.first == end)))
}
