// Shows whichever dialog is open over the form, and asks the questions.
import extra/term_ui as ui
import ./app { App, Dialog }
import ./code_view
import ./help
import ./key_line
import ./list_view

pub fn show(edit app: App) {
  dialog = app.dialog else return
  match dialog {
    :help => help.show(edit app)
    :naming(name) => ask_for_name(edit app, name)
    :replacing(entry) => {
      question = "The notebook has a different diagram named {entry.name}. Replace it?"
      if confirm(edit app, question) { app.save(entry.name, entry.crossings) }
    }
    :browsing(listing) => list_view.show(edit app, listing)
    :adding(knots, listing) => {
      question = "Add this table of {knots.value.size.with_noun("knot", "knots")} to the notebook?"
      if confirm(edit app, question, after_no: :browsing(listing)) {
        app.add_table(knots.value, listing)
      }
    }
    :removing(entry, listing) => {
      question = "Remove {entry.name} from the notebook?"
      if confirm(edit app, question, after_no: :browsing(listing)) { app.remove(entry, listing) }
    }
    :discarding(departure) => {
      if confirm(edit app, "This diagram isn't saved. Discard it?") { app.leave(departure) }
    }
    // The code covers this dialog, which is there to keep keys and clicks from the form.
    :code(words, top) => ui.dialog("code", "", () => {
      app.dialog = :code(words, code_view.show(words.value, top))
      if ui.is_pressed(:escape) { app.dialog = none }
    })
  }
}

fn ask_for_name(edit app: App, take name: Text) {
  ui.dialog("name", "Save in the notebook as", () => {
    is_entered = ui.text_input("name", edit name, placeholder: "a name for this knot")
    app.dialog = :naming(name)
    if is_entered { app.save_as(name) }
    if ui.is_pressed(:escape) { app.dialog = none }
    key_line.show("Enter save  Ctrl-U clear  Esc cancel")
  })
}

// Returns true when the user answers yes, and then the caller has to close the question. If the
// answer is no, `after_no` takes its place.
fn confirm(edit app: App, question: Str, after_no: Dialog? = none) -> Bool {
  var is_confirmed = false
  ui.dialog("confirm", "Are you sure?", () => {
    ui.text(question)
    is_confirmed = ui.is_pressed(:char('y'))
    if ui.is_pressed(:char('n')) or ui.is_pressed(:escape) { app.dialog = after_no }
    key_line.show("y yes  n no")
  })

  is_confirmed
}
