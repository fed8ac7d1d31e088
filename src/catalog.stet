// The notebook's entries with their results, and the search for possible matches among them.
import ./crossing { Crossing }
import ./notebook { Name, Notebook }
import ./results { Likeness, Outcome, Results }

pub data Entry { name: Name, crossings: List<Crossing>, outcome: Outcome }

// Returns the entries in order of name. Results that are in `earlier` aren't worked out again.
pub fn entries(book: Notebook, earlier: [Entry] = []) -> List<Entry> {
  known = Map.of(earlier, entry => (entry.crossings, entry.outcome))
  book.knots
    .map((name, crossings) => Entry {
      name,
      crossings,
      outcome: known.get(crossings) else results.of(crossings),
    })
    .sorted_by(entry => entry.name)
}

pub data PossibleMatch { name: Name, likeness: Likeness }

pub fn possible_matches(catalog: [Entry], mine: Results) -> List<PossibleMatch> {
  catalog.filter_map(entry => {
    :known(theirs) = entry.outcome else return none
    PossibleMatch { name: entry.name, likeness: try mine.likeness(theirs) }
  })
}
