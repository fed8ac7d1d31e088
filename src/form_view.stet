// Draws the table of crossings, and a picture of the one at the cursor.
import extra/term_ui as ui
import extra/tui { Frame, Style }
import ./crossing { Place }
import ./form { Column, Form, under_column }
import ./mistakes { Mistakes }
import ./wiring { end_at }

const under_width = 7
const picture_height = 5

// The heading and two crossings. The picture is left out where it would crowd these.
const min_table_height = 3

// Returns the table's columns, with room for the longest label and a mark beside it.
fn columns(form: Form) -> List<ui.TableColumn> {
  [ui.TableColumn { title: "#", width: :fixed(number_width(form)), align: :right }]
    + ["1st", "2nd", "3rd", "4th"].map(title => ui.TableColumn {
      title,
      width: :fixed(entry_width(form)),
      align: :right,
    })
    + [ui.TableColumn { title: "Under", width: :fixed(under_width) }]
}

fn number_width(form: Form) -> Size { max(3, "?{form.crossings.size + 1}".size) }

fn entry_width(form: Form) -> Size {
  var largest = form.typed else 0
  for crossing in form.crossings {
    for strand in crossing.strands { largest = max(largest, strand else 0) }
  }

  max(4, "!{largest}".size)
}

// The columns, the five gaps between them, and room for a scrollbar.
pub fn width(form: Form) -> Size {
  number_width(form) + 4 * entry_width(form) + under_width + 5 + 2
}

// Returns the row that's selected, which a click or the wheel may have changed.
pub fn show(form: Form, found: Mistakes) -> Size {
  var selected = form.row
  ui.with_size((_, rows) => {
    selected = show_table(form, found)
    if rows > min_table_height + picture_height {
      ui.separator()
      ui.canvas(height: :fixed(picture_height), (edit frame) => draw_crossing(edit frame, form))
    }
  })

  selected
}

fn show_table(form: Form, found: Mistakes) -> Size {
  ui.table_list(
    "crossings",
    columns(form),
    form.crossings.size + 1,
    form.row,
    takes_focus: false,
    (row, column) => {
      if Column.of(column - 1) is some(entry) {
        cell(form, found, row, entry)
      } else if found.likely_crossings().has(row) {
        ui.label("?{row + 1}", style: Style { color: :yellow, bold: true }, align: :right)
      } else {
        ui.label("{row + 1}", style: Style { dim: true }, align: :right)
      }
    },
  )
}

// Marks are in the text as well as its color, for terminals that have no colors.
fn cell(form: Form, found: Mistakes, row: Size, column: Column) {
  style = Style { reverse: row == form.row and column == form.column }
  if Place.of(column) is some(place) {
    entry = entry_text(form, row, place)
    if not found.blames(end_at(row, place)) { return ui.label(entry, style: style, align: :right) }
    return ui.label("!{entry}", style: Style { ..style, color: :red, bold: true }, align: :right)
  }

  ui.label(form.crossing_at(row).under.title, style: style)
}

fn entry_text(form: Form, row: Size, place: Place) -> Text {
  if row == form.row and place == form.column and form.typed is some(label) { return "{label}_" }
  if form.crossing_at(row).strands[place] is some(label) { "{label}" } else { "·" }
}

// The first strand is at the bottom, and the one that passes underneath has a gap, as in a sketch.
fn draw_crossing(edit frame: Frame, form: Form) {
  middle = frame.columns / 2
  is_upright_under = form.crossing_at(form.row).under.has(0)
  frame.put(middle, 1, "│", Style {})
  frame.put(middle - 4, 2, if is_upright_under { "─────────" } else { "─── │ ───" }, Style {})
  frame.put(middle, 3, "│", Style {})
  frame.put(middle + 3, 3, "↺", Style { dim: true })

  for place in 0..4 {
    text = entry_text(form, form.row, place)
    length = text.char_count()
    (column, row) = match place {
      0 => (middle - length / 2, 4)
      1 => (middle + 6, 2)
      2 => (middle - length / 2, 0)
      else => (middle - 5 - length, 2)
    }

    frame.put(column, row, text, Style {
      bold: place == form.column,
      underline: place == form.column,
    })
  }
}
