// The questions that are asked over the form, and their keys.
import extra/term_ui as ui
import extra/tui { Style }
import ./app { App }

pub fn show(edit app: App) {
  dialog = app.dialog else return
  match dialog {
    :naming(name) => ask_for_name(edit app, name)
    :replacing(entry) => {
      question = "The notebook has a different diagram named {entry.name}. Replace it?"
      if confirm(edit app, question) { app.save(entry.name, entry.crossings) }
    }
  }
}

fn ask_for_name(edit app: App, take name: Text) {
  ui.dialog("name", "Save in the notebook as", () => {
    is_entered = ui.text_input("name", edit name, placeholder: "a name for this knot")
    app.dialog = :naming(name)
    if is_entered { app.save_as(name) }
    if ui.is_pressed(:escape) { app.dialog = none }
    hint("Enter save  Ctrl-U clear  Esc cancel")
  })
}

// Returns true when the user answers yes. Either answer closes the dialog.
fn confirm(edit app: App, question: Str) -> Bool {
  var is_confirmed = false
  ui.dialog("confirm", "Are you sure?", () => {
    ui.text(question)
    is_confirmed = ui.is_pressed(:char('y'))
    if is_confirmed or ui.is_pressed(:char('n')) or ui.is_pressed(:escape) { app.dialog = none }
    hint("y yes  n no")
  })

  is_confirmed
}

fn hint(text: Str) { ui.label(text, style: Style { dim: true }) }
