// The line that names the keys, at the foot of the form or a dialog.
import extra/term_ui as ui
import extra/tui { Style }

table FormKey | text: Str {
  label       | "0-9 label"
  next        | "Space next"
  under       | "u under"
  undo        | "z undo"
  save        | "s save"
  open        | "o open"
  start_new   | "n new"
  help        | "? help"
  quit        | "q quit"
}

pub fn show(keys: Str) { ui.label(keys, style: Style { dim: true }) }

// Keys that don't fit are left out from the end, except the help's, which leads to all the others.
pub fn for_form(columns: Size) -> Text {
  var shown: List<FormKey> = copy FormKey.all
  while joined(shown).size > columns {
    last = shown.find_last_where(key => key is not :help) else break
    _ = shown.remove(last)
  }

  joined(shown)
}

fn joined(keys: [FormKey]) -> Text { keys.map(key => key.text).join("  ") }
