// The notebook's entries with their results, and the search for possible matches among them.
import unicode
import ./crossing { Crossing }
import ./notebook { Name, Notebook }
import ./results { Likeness, Outcome, Results }

pub type Entry {
  pub readonly name: Name,
  pub readonly crossings: List<Crossing>,
  pub readonly outcome: Outcome,
}
  // An entry's results are always those of its diagram.
  claim identical(@outcome, results.of(@crossings))

// Returns the entries in order of name. Results that are in `earlier` aren't worked out again.
pub fn entries(book: Notebook, earlier: [Entry] = []) -> List<Entry> {
  claim result.size == book.knots.size
  claim every entry in result { book.knots.get(entry.name) == entry.crossings }
  claim every name, _ in book.knots { result.any(entry => entry.name == name) }

  known = Map.of(earlier, entry => (entry.crossings, entry.outcome))
  book.knots
    .map((name, crossings) => Entry {
      name,
      crossings,
      outcome: known.get(crossings) else results.of(crossings),
    })
    .sorted_by(entry => entry.name)
}

// Returns the positions of the entries whose names contain this text, whatever their case.
pub fn search(catalog: [Entry], text: Str) -> List<Size> {
  wanted = unicode.fold_full(text)
  positions: List<Size> = List.filled_by(catalog.size, position => position)
  if wanted.is_empty() { return positions }
  positions.filter(position => unicode.fold_full(catalog[position].name).contains(wanted))
}

pub data PossibleMatch { name: Name, likeness: Likeness }

pub fn possible_matches(catalog: [Entry], mine: Results) -> List<PossibleMatch> {
  claim every entry in catalog {
    if entry.outcome is :known(theirs)
        and agree(mine, theirs)
        and mine.normalized == theirs.normalized {
      result.has(PossibleMatch { name: entry.name, likeness: :same_results })
    }
  }

  claim every entry in catalog {
    if entry.outcome is :known(theirs)
        and agree(mine, theirs)
        and mine.normalized == theirs.normalized.mirrored() {
      result.any(found => found.name == entry.name)
    }
  }

  claim every found in result {
    any entry in catalog {
      entry.name == found.name
        and entry.outcome is :known(theirs)
        and agree(mine, theirs)
        and mine.normalized
          == if found.likeness is :same_results {
            theirs.normalized
          } else {
            theirs.normalized.mirrored()
          }
    }
  }

  catalog.filter_map(entry => {
    :known(theirs) = entry.outcome else return none
    PossibleMatch { name: entry.name, likeness: try mine.likeness(theirs) }
  })
}

spec fn agree(a: Results, b: Results) -> Bool { a.loops == b.loops and a.colorings == b.colorings }
