// The notebook: diagrams by name. Results aren't saved, so they can't disagree with a diagram.
import json { Json }
import ./crossing { Crossing }

pub type Name = Text where not it.is_empty(), "can't be empty"

pub type Knots = Map<Name, List<Crossing>>

pub type Notebook { pub readonly knots: Knots = Map() }
pub Notebook is Json { is_saved = true }

// The notebook has something under this name that the user hasn't agreed to lose.
pub data Conflict { found: List<Crossing> }

pub fn Notebook.new() -> Notebook { Notebook {} }

// `replacing` is the diagram that the user knows to have this name, and is willing to lose.
pub fn Notebook.put(edit self, name: Name, crossings: [Crossing], replacing: List<Crossing>?) {
  claim fails
    == ((old @knots).get(name) is some(found) and found != replacing and found != crossings)
  claim if fails { identical(self, old self) } else { @knots.get(name) == crossings }
  claim every other: Name {
    other == name or @knots.get(other) == (old @knots).get(other)
  }

  if @knots.get(name) is some(found) and found != replacing and found != crossings {
    fail Conflict { found }
  }

  @knots[name] = copy crossings
}

// `seen` is the diagram that the user saw under this name.
pub fn Notebook.remove(edit self, name: Name, seen: [Crossing]) {
  claim fails == ((old @knots).get(name) is some(found) and found != seen)
  claim if fails { identical(self, old self) } else { not @knots.has(name) }
  claim every other: Name {
    other == name or @knots.get(other) == (old @knots).get(other)
  }

  if @knots.get(name) is some(found) and found != seen { fail Conflict { found } }
  @knots.retain((each, _) => each != name)
}

// What became of a table's knots. A name is taken if the notebook has other rows under it.
pub data Tally { added: Size = 0, already_there: Size = 0, taken: List<Name> = [] }

pub fn Notebook.add_all(edit self, offered: Knots) -> Tally {
  // No entry is changed or removed.
  claim every name, crossings in old @knots { @knots.get(name) == crossings }

  // Each knot whose name was free is added, and nothing else is.
  claim every name: Name {
    (old @knots).has(name) or @knots.get(name) == offered.get(name)
  }

  var tally = Tally {}
  for name, crossings in offered {
    match @knots.get(name) {
      none => {
        @knots[name] = crossings
        tally.added += 1
      }
      some(found) if found == crossings => tally.already_there += 1
      some(_) => tally.taken.push(name)
    }
  }

  tally
}
