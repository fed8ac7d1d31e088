import ./samples { closed_braid, diagram, known, twist }

fn notebook_of(knots: [(Str, List<Crossing>)]) -> Notebook {
  var book = Notebook.new()
  for (name, crossings) in knots { book.put(name, crossings, none) }
  book
}

fn matches_for(book: Notebook, crossings: [Crossing]) -> List<(Text, Likeness)> {
  possible_matches(entries(book), known(crossings)).map(found => ("{found.name}", found.likeness))
}

test "other drawings of a knot and its mirror image are listed, and nothing else" {
  book = notebook_of([
    ("right", closed_braid(List.filled(3, twist(0)))),
    ("left, with a kink", diagram("1 4 2 5, 3 6 4 7, 5 2 6 3, 7 1 8 8")),
    ("figure eight", diagram(samples.figure_eight)),
    ("draft", diagram("1 4 2 5, 3 6 4 1")),
    ("impossible", diagram("1 5 2 4, 3 6 4 1, 5 2 6 3")),
  ])

  expect matches_for(book, diagram(samples.left_trefoil))
    == [("left, with a kink", :same_results), ("right", :mirrored_results)]
  expect matches_for(book, diagram(samples.hopf_link)).is_empty()
}

test "an entry that has changed gets new results" {
  before = entries(notebook_of([("a", diagram("1 1 2 2")), ("b", diagram(samples.hopf_link))]))
  book = notebook_of([("a", diagram(samples.left_trefoil)), ("b", diagram(samples.hopf_link))])
  expect entries(book, before) == entries(book)
}
