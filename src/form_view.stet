// Draws the table of crossings, and a picture of the one at the cursor.
import extra/term_ui as ui
import extra/tui { Frame, Style }
import ./crossing { Place }
import ./form { Column, Form, under_column }
import ./mistakes { Mistakes }
import ./wiring { end_at }

const all_columns: [Column; 5] = [0, 1, 2, 3, under_column]
const titles = ["1st", "2nd", "3rd", "4th", "Under"]
const under_width = 7
const scrollbar_width = 1
const picture_height = 5

// The heading and two crossings. The picture is left out where it would crowd these.
const min_table_height = 3

fn number_width(form: Form) -> Size { max(3, "?{form.crossings.size + 1}".size) }

// There's room for the longest label and a mark beside it. The cell at the cursor may have two.
fn entry_width(form: Form, found: Mistakes) -> Size {
  var largest = 0
  for crossing in form.crossings {
    for strand in crossing.strands { largest = max(largest, strand else 0) }
  }

  at_cursor = Place.of(form.column).map(place => marked_text(form, found, form.row, place))
  max(max(4, "!{largest}".size), at_cursor?.char_count() else 0)
}

// The columns, the five gaps between them, and room for a scrollbar.
pub fn width(form: Form, found: Mistakes) -> Size {
  number_width(form) + 4 * entry_width(form, found) + under_width + 5 + 2
}

// Shares out the room among the form's columns, each of which has a gap before it. The cursor's is
// served first, then those to its left, and then the rest. One that gets nothing is out of view.
fn share_room(room: Size, wanted: [Size; 5], cursor: Column) -> [Size; 5] {
  var widths: [Size; 5] = [0; 5], left = room
  for turn in 0..5 {
    if left <= 1 { break }
    column = if turn <= cursor { cursor - turn } else { turn }
    widths[column] = min(wanted[column], left - 1)
    left -= widths[column] + 1
  }

  widths
}

// Returns the row that's selected, which a click or the wheel may have changed.
pub fn show(form: Form, found: Mistakes) -> Size {
  var selected = form.row
  ui.with_size((columns, rows) => {
    selected = show_table(form, found, columns)
    if rows > min_table_height + picture_height {
      ui.separator()
      ui.canvas(height: :fixed(picture_height), (edit frame) => draw_crossing(edit frame, form))
    }
  })

  selected
}

fn show_table(form: Form, found: Mistakes, table_width: Size) -> Size {
  room = max(table_width - number_width(form) - scrollbar_width, 0)
  entry = entry_width(form, found)
  widths = share_room(room, [entry, entry, entry, entry, under_width], form.column)
  in_view = all_columns.filter(column => widths[column] > 0)
  numbers = ui.TableColumn { title: "#", width: :fixed(number_width(form)), align: :right }
  ui.table_list(
    "crossings",
    [numbers] + in_view.map(column => ui.TableColumn {
      title: titles[column],
      width: :fixed(widths[column]),
      align: if column == under_column { :left } else { :right },
    }),
    form.crossings.size + 1,
    form.row,
    takes_focus: false,
    (row, index) => {
      if index > 0 {
        cell(form, found, row, in_view[index - 1])
      } else if found.likely_crossings().has(row) {
        ui.label("?{row + 1}", style: Style { color: :yellow, bold: true }, align: :right)
      } else {
        ui.label("{row + 1}", style: Style { dim: true }, align: :right)
      }
    },
  )
}

fn cell(form: Form, found: Mistakes, row: Size, column: Column) {
  style = Style { reverse: row == form.row and column == form.column }
  if Place.of(column) is some(place) {
    entry = marked_text(form, found, row, place)
    if not found.blames(end_at(row, place)) { return ui.label(entry, style: style, align: :right) }
    return ui.label(entry, style: Style { ..style, color: :red, bold: true }, align: :right)
  }

  ui.label(form.crossing_at(row).under.title, style: style)
}

// Marks are in the text as well as its color, for terminals that have no colors.
fn marked_text(form: Form, found: Mistakes, row: Size, place: Place) -> Text {
  entry = entry_text(form, row, place)
  if found.blames(end_at(row, place)) { "!{entry}" } else { entry }
}

fn entry_text(form: Form, row: Size, place: Place) -> Text {
  if row == form.row and place == form.column and form.typed is some(label) { return "{label}_" }
  if form.crossing_at(row).strands[place] is some(label) { "{label}" } else { "·" }
}

// The first strand is at the bottom, and the one that passes underneath has a gap, as in a sketch.
fn draw_crossing(edit frame: Frame, form: Form) {
  middle = frame.columns / 2
  is_upright_under = form.crossing_at(form.row).under.has(0)
  frame.put(middle, 1, "│", Style {})
  frame.put(middle - 4, 2, if is_upright_under { "─────────" } else { "─── │ ───" }, Style {})
  frame.put(middle, 3, "│", Style {})
  frame.put(middle + 3, 3, "↺", Style { dim: true })

  for place in 0..4 {
    // The frame would clip a label with no sign that it had.
    room = match place {
      1 => frame.columns - middle - 6
      3 => middle - 5
      else => frame.columns
    }

    text = tui.truncate(entry_text(form, form.row, place), max(room, 0))
    length = text.char_count()
    (column, row) = match place {
      0 => (middle - length / 2, 4)
      1 => (middle + 6, 2)
      2 => (middle - length / 2, 0)
      else => (middle - 5 - length, 2)
    }

    frame.put(column, row, text, Style {
      bold: place == form.column,
      underline: place == form.column,
    })
  }
}
