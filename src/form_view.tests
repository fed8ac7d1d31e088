import system { FakeDisk }
import ./window { Window, home, left, words_on }

with Fs, Disk, FileInfo, FileControl = FakeDisk.new()

const longest = "1234567890123456789"

// Returns what's under this heading in the first row that the table shows.
fn shown_under(window: Window, heading: Str) -> Text? {
  rows = window.table_rows()
  words_on(rows[1]).get(try words_on(rows[0]).find(heading))
}

test "the last columns can be read when the cursor is on them, however long the labels are" {
  var window = Window((each(80, 40), 24))
  window.press("2 2 {longest} {longest} ")
  expect window.app.form.column == under_column and shown_under(window, "Under") == "1st+3rd"
  window.press(left)
  expect shown_under(window, "4th") == longest
}

test "a label that's being typed over a blamed entry has both of its marks" {
  var window = Window((80, 24))
  window.press("1 2 1 {home}123")
  expect shown_under(window, "1st") == "!123_"
}

test "the picture doesn't pass off the end of a label as all of it" {
  var window = Window((40, 24))
  window.press("2 2 {longest} {longest} ")
  expect window.screen.contains("1234567890123… ───────── 2")
}
