// The help, which lists the keys and explains the report.
import extra/term_ui as ui
import ./app { App }
import ./key_line

const keys = [
  ("0-9", "type a strand's label"),
  ("Space Enter Tab", "enter it, and go on"),
  ("Comma", "end a label, as in 1,4,2,5 or 1, 4, 2, 5"),
  ("Arrows Home End", "move around the form"),
  ("Backspace Del", "take back a digit or an entry"),
  ("u", "swap which two strands pass underneath"),
  ("r", "reverse a crossing that was read clockwise"),
  ("x", "remove the crossing"),
  ("z", "undo"),
  ("PgUp PgDn", "scroll the report"),
  ("Paste", "start a new knot from a PD code"),
  ("c", "show the diagram's PD code, and copy it"),
  ("s o n", "save, open the notebook, start a new knot"),
  ("/ in the list", "find a name in the notebook"),
  ("Del in the list", "remove the entry, as Backspace does too"),
  ("q", "quit"),
]

const explanations: List<Text> = [
  "Pasting needs a terminal that marks pastes (bracketed paste). In any other, the text acts as keys.",
  "! marks an entry that can't be drawn along with the others, and ? a crossing that may be the cause.",
  "The normalized bracket is the same for every drawing of a knot, so it's the one that matches compare.",
  "Writhe adds up the crossings' signs, with the loops directed as c directs them. A crossing is +1 if, looking along its under-strand, the over-strand runs from left to right, and else -1.",
  "Jones is the Jones polynomial as the tables give it: the bracket times (-A^3)^-w, where w is the writhe, with t for A^-4. A link gets neither line if renumbering its strands could change them.",
  "A PD code looks like PD[X[4,1,3,2], X[2,3,1,4]], or (4,1,3,2) (2,3,1,4), or bare labels in fours. Each crossing's first and third pass underneath.",
  "Paste a table in the notebook's list to add it. Each line is a name, a colon or a tab, and a finished diagram's code. A name that's in the notebook keeps its diagram.",
  "After /, only names that contain what you type are listed. Enter keeps that list, and Esc restores the whole.",
  "c renumbers the code as in the tables, and leaves your labels alone. Loops go in order of their lowest label. Each starts there and heads for the lower neighbor, or if it has two strands, the way that its first underpass is written. Each crossing begins at its incoming under-strand.",
  "The code goes to the clipboard if the terminal allows. To select it with the mouse, hold Shift.",
]

pub fn show(edit app: App) {
  ui.dialog("help", "Help (PgDn for more, Esc to close)", width: :fixed(66), () => {
    for (key, meaning) in keys {
      ui.row(() => {
        ui.label(key, width: :fixed(17))
        ui.text(meaning, width: :fill)
      })
    }

    ui.separator()
    ui.column(gap: 1, () => for paragraph in explanations { ui.text(paragraph) })
    if ui.is_pressed(:escape) or ui.is_pressed(:char('?')) { app.dialog = none }
    key_line.show("Esc close")
  })
}
