// Draws the notebook's list, and hands its keys to list_keys.
import extra/term_ui as ui
import extra/tui { Style }
import ./app { App }
import ./catalog { Entry }
import ./input
import ./key_line
import ./list_keys
import ./listing { Listing }

// How much of the screen's height the notebook's list takes.
const list_percent = 70

// The fewest columns between a name in the list and its counts.
const name_gap = 2

pub fn show(edit app: App, take list: Listing) {
  ui.dialog("notebook", "Notebook", width: :percent(90), height: :percent(list_percent), () => {
    is_entered = search_row(edit list)
    position = show_entries(app.entries.value, edit list)
    show_keys(list)

    // The search's field takes Enter for itself, so that's passed on here.
    if is_entered {
      _ = list_keys.handle(edit app, edit list, position, :key(:enter))
    }

    ui.on_event(event => list_keys.handle(edit app, edit list, position, input.of(event)))
  })

  // The search and the selection are kept, unless a key has closed the list or asked a question.
  if app.dialog is some(:browsing(_)) { app.dialog = :browsing(list) }
}

pub fn rows_below(screen_rows: Size) -> Int {
  (screen_rows - screen_rows * list_percent / 100).ceil_div(2)
}

// Returns true when Enter ends the typing.
fn search_row(edit list: Listing) -> Bool {
  if not list.is_typing and list.search.is_empty() { return false }
  before = copy list.search
  var is_entered = false
  ui.row(gap: 1, () => {
    ui.label("Find:", style: Style { bold: true }, width: :fit)
    if not list.is_typing { return ui.label(list.search, width: :fill) }
    is_entered = ui.text_input("search", edit list.search, placeholder: "part of a name")
  })

  if list.search != before { list.selected = 0 }
  is_entered
}

// Returns the selected entry's position among them all, or none if no entry is listed.
fn show_entries(entries: [Entry], edit list: Listing) -> Size? {
  found = catalog.search(entries, list.search)
  if entries.is_empty() {
    ui.label("No knots have been saved yet.")
  } else if found.is_empty() {
    ui.label("No name contains that.")
  }

  list.selected = ui.list(
    "entries",
    found.size,
    list.selected,
    takes_focus: not list.is_typing,
    index => entry_row(entries[found[index]]),
  )
  found.get(list.selected)
}

fn entry_row(entry: Entry) {
  summary = match entry.outcome {
    :unfinished => "not finished"
    :too_large => "too large for results"
    :known(known) => "{known.colorings} colorings"
  }

  counts = "{entry.crossings.size.with_noun("crossing", "crossings")}, {summary}"
  ui.with_size(height: :fixed(1), (columns, _) => {
    // The counts get what the name leaves. Cut to a bare "…", they'd make the name look shortened.
    room = columns - tui.display_width(entry.name) - name_gap
    if room <= 1 { return ui.label(entry.name) }
    shown = tui.truncate(counts, room)
    ui.label(entry.name + " ".repeat(name_gap + room - shown.char_count()) + shown)
  })
}

fn show_keys(list: Listing) {
  if list.is_typing { return key_line.show("Enter keep these  Esc list all") }
  key_line.show("Enter open  Del remove  / find")
  key_line.show("Paste add a table  Esc close")
}
