import ./crossing { Crossing }
import ./samples { Twist, closed_braid, diagram }

fn counted(code: Str) -> Int { count(Wiring.of(diagram(code))) }

expect counted(samples.left_trefoil) == 9
expect counted(each(samples.figure_eight, samples.hopf_link, samples.borromean_rings)) == 3
expect counted("1 1 2 2, 3 3 4 4") == 9

// Tries each color for each of `labels` in turn, and gives up at a crossing that breaks the rules.
fn count_by_trying(crossings: [Crossing], labels: [Int], edit colors: Map<Int, Int>) -> Int {
  for crossing in crossings {
    [a, b, c, d] = crossing.strands.filter_map(label => colors.get(try label)) else continue
    keeps_color = if crossing.under is :first_and_third { b == d } else { a == c }
    if not keeps_color or Set.of([a, b, c, d]).size == 2 { return 0 }
  }

  label = labels.first() else return 1
  var total = 0
  for color in 0..3 {
    colors[label] = color
    total += count_by_trying(crossings, labels[1..], edit colors)
  }

  _ = colors.swap_remove(label)
  total
}

test "it agrees with trying every coloring" (twists: List<Twist>) {
  crossings = closed_braid(twists.first_items(8))
  labels = wiring.ends_by_label(crossings).keys()
  var colors = Map<Int, Int>()
  expect count(Wiring.of(crossings)) == count_by_trying(crossings, labels, edit colors)
}
