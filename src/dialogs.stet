// The questions that are asked over the form, and their keys.
import extra/term_ui as ui
import extra/tui { Style }
import ./app { App, Dialog, Listing, NamedDiagram }
import ./catalog { Entry }
import ./code_view
import ./help
import ./input
import ./key_line

// How much of the screen's height the notebook's list takes.
const list_percent = 70

// The fewest columns between a name in the list and its counts.
const name_gap = 2

pub fn show(edit app: App) {
  dialog = app.dialog else return
  match dialog {
    :help => help.show(edit app)
    :naming(name) => ask_for_name(edit app, name)
    :replacing(entry) => {
      question = "The notebook has a different diagram named {entry.name}. Replace it?"
      if confirm(edit app, question) { app.save(entry.name, entry.crossings) }
    }
    :browsing(listing) => browse(edit app, listing)
    :adding(knots, listing) => {
      question = "Add this table of {knots.value.size.with_noun("knot", "knots")} to the notebook?"
      if confirm(edit app, question, then: :browsing(listing)) { app.add_table(knots.value) }
    }
    :removing(entry, listing) => ask_to_remove(edit app, entry, listing)
    :discarding(departure) => {
      if confirm(edit app, "This diagram isn't saved. Discard it?") { app.leave(departure) }
    }
    // The code covers this dialog, which is there to keep keys and clicks from the form.
    :code(words, top) => ui.dialog("code", "", () => {
      app.dialog = :code(words, code_view.show(words.value, top))
      if ui.is_pressed(:escape) { app.dialog = none }
    })
  }
}

fn ask_for_name(edit app: App, take name: Text) {
  ui.dialog("name", "Save in the notebook as", () => {
    is_entered = ui.text_input("name", edit name, placeholder: "a name for this knot")
    app.dialog = :naming(name)
    if is_entered { app.save_as(name) }
    if ui.is_pressed(:escape) { app.dialog = none }
    key_line.show("Enter save  Ctrl-U clear  Esc cancel")
  })
}

fn browse(edit app: App, take listing: Listing) {
  entries = app.entries
  ui.dialog("notebook", "Notebook", width: :percent(90), height: :percent(list_percent), () => {
    is_entered = search_row(edit listing)
    found = catalog.search(entries.value, listing.search)
    if entries.value.is_empty() {
      ui.label("No knots have been saved yet.")
    } else if found.is_empty() {
      ui.label("No name contains that.")
    }

    listing.selected = ui.list(
      "entries",
      found.size,
      listing.selected,
      takes_focus: not listing.is_typing,
      index => entry_row(entries.value[found[index]]),
    )
    app.dialog = :browsing(listing)

    // The same entry stays selected when the whole list comes back.
    position = found.get(listing.selected)
    whole = Listing { selected: position else 0 }
    if listing.is_typing {
      if is_entered {
        app.dialog = :browsing(Listing { ..listing, is_typing: false })
      }

      if ui.is_pressed(:escape) { app.dialog = :browsing(whole) }
      return key_line.show("Enter keep these  Esc list all")
    }

    if position is some(at) { entry_keys(edit app, entries.value[at], listing) }
    if ui.is_pressed(:char('x')) { app.notice = "Press Del to remove an entry." }
    if ui.is_pressed(:char('/')) { app.dialog = :browsing(Listing { ..whole, is_typing: true }) }
    ui.on_event(event => {
      :paste(text) = event else return false
      app.paste_table(text, listing)
      true
    })

    if ui.is_pressed(:escape) { app.dialog = none }
    key_line.show("Enter open  Del remove  / find")
    key_line.show("Paste add a table  Esc close")
  })
}

// Returns true when Enter ends the typing.
fn search_row(edit listing: Listing) -> Bool {
  if not listing.is_typing and listing.search.is_empty() { return false }
  before = copy listing.search
  var is_entered = false
  ui.row(gap: 1, () => {
    ui.label("Find:", style: Style { bold: true }, width: :fit)
    if not listing.is_typing { return ui.label(listing.search, width: :fill) }
    is_entered = ui.text_input("search", edit listing.search, placeholder: "part of a name")
  })

  if listing.search != before { listing.selected = 0 }
  is_entered
}

fn entry_keys(edit app: App, entry: Entry, listing: Listing) {
  chosen = NamedDiagram { name: entry.name, crossings: entry.crossings }
  if ui.is_pressed(:enter) { app.ask_to_leave(:open(chosen)) }

  // No character may do this, since a paste that the terminal doesn't mark arrives as keys.
  ui.on_event(event => {
    if input.of(event) is not :key(:delete | :backspace) { return false }
    app.dialog = :removing(chosen, listing)
    true
  })
}

fn ask_to_remove(edit app: App, entry: NamedDiagram, take listing: Listing) {
  question = "Remove {entry.name} from the notebook?"
  if not confirm(edit app, question, then: :browsing(listing)) { return }
  app.remove(entry)

  // That reads the notebook again, in which another copy of the program may have moved the rows.
  listing.reselect(app.entries.value, entry.name)
  app.dialog = :browsing(listing)
}

pub fn rows_below_list(screen_rows: Size) -> Int {
  (screen_rows - screen_rows * list_percent / 100).ceil_div(2)
}

fn entry_row(entry: Entry) {
  summary = match entry.outcome {
    :unfinished => "not finished"
    :too_large => "too large for results"
    :known(known) => "{known.colorings} colorings"
  }

  counts = "{entry.crossings.size.with_noun("crossing", "crossings")}, {summary}"
  ui.with_size(height: :fixed(1), (columns, _) => {
    // The counts get what the name leaves. Cut to a bare "…", they'd make the name look shortened.
    room = columns - tui.display_width(entry.name) - name_gap
    if room <= 1 { return ui.label(entry.name) }
    shown = tui.truncate(counts, room)
    ui.label(entry.name + " ".repeat(name_gap + room - shown.char_count()) + shown)
  })
}

// Returns true when the user answers yes. Either answer closes the dialog, and opens `then`.
fn confirm(edit app: App, question: Str, then: Dialog? = none) -> Bool {
  var is_confirmed = false
  ui.dialog("confirm", "Are you sure?", () => {
    ui.text(question)
    is_confirmed = ui.is_pressed(:char('y'))
    if is_confirmed or ui.is_pressed(:char('n')) or ui.is_pressed(:escape) { app.dialog = then }
    key_line.show("y yes  n no")
  })

  is_confirmed
}
