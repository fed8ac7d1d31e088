import system { FakeDisk }
import ./window {
  Columns, Digits, Rows, Window, after, backspace, click_first_row, delete, down, end, escape, home,
  left, pasted, path, right, up, words_on,
}

with Fs, Disk, FileInfo, FileControl = FakeDisk.new()

const longest = "1234567890123456789"

// Returns what's under this heading in the first row that the table shows.
fn shown_under(window: Window, heading: Str) -> Text? {
  rows = window.table_rows()
  words_on(rows[1]).get(try words_on(rows[0]).find(heading))
}

test "the form widens to show long labels" {
  expect after("1000001 1000002 1000002 1000001 ").screen
    .contains("1000001  1000002  1000002  1000001 1st+3rd")
}

test "the last columns can be read when the cursor is on them, however long the labels are" {
  var window = Window((each(80, 40), 24))
  window.press("2 2 {longest} {longest} ")
  expect window.app.form.column == under_column and shown_under(window, "Under") == "1st+3rd"
  window.press(left)
  expect shown_under(window, "4th") == longest
}

test "a label that's being typed over a blamed entry has both of its marks" {
  var window = Window((80, 24))
  window.press("1 2 1 {home}123")
  expect shown_under(window, "1st") == "!123_"
}

test "the picture doesn't pass off the end of a label as all of it" {
  var window = Window((40, 24))
  window.press("2 2 {longest} {longest} ")
  expect window.screen.contains("1234567890123… ───────── 2")
}

const headings = ["1st", "2nd", "3rd", "4th", "Under"]

// The whole of what a cell has to say.
fn whole_cell(window: Window, row: Size, column: Int) -> Text {
  form = window.app.form
  crossing = form.crossing_at(row)
  place = Place.of(column) else return crossing.under.title
  mark = if window.app.findings.mistakes.blames(end_at(row, place)) { "!" } else { "" }
  if (row, column) == (form.row, form.column) and form.typed is some(typed) {
    return "{mark}{typed}_"
  }

  if crossing.strands[place] is some(label) { "{mark}{label}" } else { "{mark}·" }
}

fn is_whole_or_marked(shown: Str, whole: Str) -> Bool {
  shown == whole or (shown.strip_suffix("…") is some(start) and whole.starts_with(start))
}

// The cell at the cursor is whole, and every other label in the table or the picture is whole or
// ends in an ellipsis.
fn expect_readable(window: Window) {
  form = window.app.form
  rows = window.table_rows()
  separator = rows.find_where(row => row.starts_with("─")) else rows.size
  cursor = words_on(rows[0]).find(headings[form.column]) else panic("its column is out of view")

  var at_cursor: Text? = none
  for cells in rows[1..separator].map(row => words_on(row)).filter(cells => not cells.is_empty()) {
    number = cells[0].trim_prefix("?").to_int() else panic("a row has no number")
    if number - 1 == form.row { at_cursor = cells[cursor] }
    for index in 1..cells.size {
      whole = whole_cell(window, number - 1, form.column + index - cursor)
      expect is_whole_or_marked(cells[index], whole)
    }
  }

  expect at_cursor == whole_cell(window, form.row, form.column)

  labels = List.filled_by(4, place => whole_cell(window, form.row, place).replace("!", ""))
  for word in words_on(rows[separator..].join(" ")) {
    if word.bytes[0].is_digit() { expect labels.any(label => is_whole_or_marked(word, label)) }
  }
}

test "each column can be read at each width, and a table that fits is whole" {
  set_time_limit(120s)
  label = longest[..each(1..=19)]
  var window = Window((80, 24))
  window.press("{label} {label} 2 {label} ")

  width = max(4, label.size + 1)
  entries = ["!{label}", "!{label}", "2", "!{label}"].map(entry => entry.pad_start(width))
  for columns in 40..=100 {
    // The borders, the row's number, the four entries, Under, the gaps and the scrollbar.
    fits = 2 + 3 + 4 * width + 7 + 5 + 1 <= columns
    window.session.resize((columns, 24))
    for key in [home, right, right, right, right] {
      window.press(key)
      expect_readable(window)
      expect window.table_rows()[1].contains("1 {entries.join(" ")} 1st+3rd") == fits
    }
  }
}

type NameSize = Int where 1 <= it <= 1000

type Step =
  | enter(Digits)
  | half_type(Digits)
  | press(u8)
  | resize(Columns, Rows)
  | save(NameSize)
  | remove_entry
  | damage_notebook

const other_keys = [
  " ",
  "u",
  "x",
  "z",
  up,
  down,
  left,
  right,
  home,
  end,
  backspace,
  click_first_row,
]

test "whatever is done in any window, the cursor's cell, (not saved) and ? help can be read" (
  columns: Columns,
  rows: Rows,
  steps: List<Step>,
) {
  var window = Window((columns, rows))
  for step in steps.first_items(60) {
    if step is :resize(new_columns, new_rows) { window.session.resize((new_columns, new_rows)) }
    if step is :damage_notebook { Fs.files[path] = copy `{"knots":`.bytes }
    window.press(match step {
      :enter(digits) => "{longest[..digits]} "
      :half_type(digits) => longest[..digits]
      :press(choice) => other_keys[choice % other_keys.size]
      :save(size) => "s\x15{pasted("a".repeat(size))}\r"
      :remove_entry => "o{delete}y"
      :resize(_, _) | :damage_notebook => ""
    })

    if window.app.dialog is not none { window.press(escape) }
    expect_readable(window)
    expect window.title().ends_with(" (not saved)") == window.app.has_unsaved_work()
    expect window.last_line().contains("? help") == window.app.notice.is_empty()
  }
}

test "a long notice leaves room for the cell at the cursor" {
  var window = Window((40, 10))
  window.press("1 1 2 2 s{"Trefoil from the margin of page 112, second try. ".repeat(2)}\r")
  expect window.screen.contains("Saved as Trefoil")
  expect shown_under(window, "Under") == "1st+3rd"
}
