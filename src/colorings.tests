import ./crossing { Crossing }
import ./samples { SketchSize, Twist, closed_braid, labels_of, separate_kinks, sketch, wired }

fn counted(code: Str) -> Int { count(wired(code)) }

expect counted(samples.left_trefoil) == 9
expect counted(each(samples.figure_eight, samples.hopf_link, samples.borromean_rings)) == 3
expect counted("1 1 2 2, 3 3 4 4") == 9

// Tries each color for each of `labels` in turn, and gives up at a crossing that breaks the rules.
fn count_by_trying(crossings: [Crossing], labels: [Int], edit colors: Map<Int, Int>) -> Int {
  for crossing in crossings {
    [a, b, c, d] = crossing.strands.filter_map(label => colors.get(try label)) else continue
    keeps_color = if crossing.under is :first_and_third { b == d } else { a == c }
    if not keeps_color or Set.of([a, b, c, d]).size == 2 { return 0 }
  }

  label = labels.first() else return 1
  var total = 0
  for color in 0..3 {
    colors[label] = color
    total += count_by_trying(crossings, labels[1..], edit colors)
  }

  _ = colors.swap_remove(label)
  total
}

test "it agrees with trying every coloring" (twists: List<Twist>) {
  crossings = closed_braid(twists.first_items(8))
  labels = wiring.ends_by_label(crossings).keys()
  var colors = Map<Int, Int>()
  expect count(Wiring.of(crossings)) == count_by_trying(crossings, labels, edit colors)
}

// Tries every coloring too, but forgets a strand's color once both its ends have been passed, and
// counts together the colorings that are then alike. That reaches 24 crossings of a sketch.
fn count_by_sweeping(crossings: [Crossing]) -> Int {
  var open = List<Int>(), counts = Map.of_pairs([(List<Int>(), 1)])
  for index, crossing in crossings {
    labels = labels_of(crossing)
    for label in labels {
      if open.has(label) { continue }
      open.push(label)
      var wider = Map<List<Int>, Int>()
      for colors, ways in counts {
        for color in 0..3 { wider[colors + [color]] = ways }
      }

      counts = wider
    }

    places = labels.map(label => open.find(label) else panic("it's open"))
    kept = List
      .filled_by(open.size, place => place)
      .filter(place => crossings[index + 1..].any(later => labels_of(later).has(open[place])))
    var passed = Map<List<Int>, Int>()
    for colors, ways in counts {
      [a, b, c, d] = places.map(place => colors[place]) else panic("it has four")
      keeps_color = if crossing.under is :first_and_third { b == d } else { a == c }
      if keeps_color and Set.of([a, b, c, d]).size != 2 {
        passed.get_or_insert(kept.map(place => colors[place]), 0) += ways
      }
    }

    (open, counts) = (kept.map(place => open[place]), passed)
  }

  counts.values().sum()
}

test "it agrees with a sweep over a sketch of any size" (size: SketchSize, seed: u64) {
  set_time_limit(120s)
  crossings = sketch(each(size, 24), seed)
  expect count(Wiring.of(crossings)) == count_by_sweeping(crossings)
}

test "24 crossings can have 3^24 colorings" {
  expect count(Wiring.of(separate_kinks(24))) == 282_429_536_481
}
