// What each key and paste does in the notebook's list. The list's widget moves the selection, and
// the search's field takes the keys that edit it.
import ./app { App, NamedDiagram }
import ./input { Input }
import ./listing { Listing }

// `position` is the selected entry's among all of the app's, if any is listed. Returns whether the
// input means anything to the list.
pub fn handle(edit app: App, edit list: Listing, position: Size?, action: Input) -> Bool {
  match action {
    :key(:enter) if list.is_typing => list.keep_search()
    :key(:escape) if list.is_typing => list.drop_search(position)
    _ if list.is_typing => return false
    :key(:enter) if position is some(at) => app.ask_to_leave(:open(entry_at(app, at)))
    // No character may do this, since a paste that the terminal doesn't mark arrives as keys.
    :key(:delete | :backspace) if position is some(at) => {
      app.dialog = :removing(entry_at(app, at), list)
    }
    :key(:char('x')) => app.notice = "Press Del to remove an entry."
    :key(:char('/')) => list.start_search(position)
    :paste(text) => app.paste_table(text, list)
    :key(:escape) => app.dialog = none
    else => return false
  }

  true
}

fn entry_at(app: App, position: Size) -> NamedDiagram {
  entry = app.entries.value[position]
  NamedDiagram { name: entry.name, crossings: entry.crossings }
}
