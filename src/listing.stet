// The search and the selection in the notebook's list. It knows nothing about the screen.
import ./catalog { Entry }

// `selected` is a row among those that the search leaves.
pub data Listing { selected: Size = 0, search: Text = "", is_typing: Bool = false }

// Lists every entry again. `position` is the selected one's among them all, so it stays selected.
pub fn Listing.drop_search(edit self, position: Size?) {
  self = Listing { selected: position else 0 }
}

pub fn Listing.start_search(edit self, position: Size?) {
  @drop_search(position)
  @is_typing = true
}

pub fn Listing.keep_search(edit self) { @is_typing = false }

// Selects the entry with this name, or if that has gone, the same row, or else the last.
pub fn Listing.reselect(edit self, entries: [Entry], name: Str) {
  rows = catalog.search(entries, @search)
  @selected = rows.find_where(position => entries[position].name == name)
    else min(@selected, max(rows.size - 1, 0))
}
