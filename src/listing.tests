// The notebook's list: opening an entry, adding a table, searching, removing, and how a row is
// shared between a name and its counts.
import system { FakeDisk }
import extra/tui
import ./notebook { Name }
import ./samples { kink, name_pieces, table_lines, trefoil, twisted_pair }
import ./storage
import ./window {
  Columns, Rows, Window, after, backspace, delete, down, end, entered, escape, in_notebook,
  page_down, pasted, path, up, with_two_knots, words_on,
}

with Fs, Disk, FileInfo, FileControl = FakeDisk.new()

test "o lists the notebook, and Enter opens an entry" {
  expect after("o\r{delete}").screen.contains("No knots have been saved yet.")
  var window = after("{trefoil}sb\rn1 1 sa\rno")
  expect window.screen.contains("1 crossing, not finished")
  expect window.screen.contains("3 crossings, 9 colorings")

  window.press("{down}\rz")
  expect window.app.form.crossings == entered(trefoil) and not window.app.has_unsaved_work()
}

const all_three: List<Text> = ["3_1", "4_1", "p. 12: Hopf"]

fn pasted_lines(lines: [Text]) -> Text { pasted(lines.join("\r")) }

test "a table is added after y, and the form's matches include it at once" {
  paste = pasted(table_lines.join(each("\r", "\n", "\r\n")))
  var window = after("{trefoil}o{paste}")
  expect window.asks("Add this table of 3 knots to the notebook?")
  window.press(each("n", escape))
  expect not Fs.files.has(path) and window.listed().is_empty()

  window.press("{paste}y")
  expect window.tells("Added: 3. Already there: 0. Taken: 0.")
  expect window.listed() == all_three and storage.load(path).knots.size == 3

  window.press(escape)
  expect window.app.form.crossings == entered(trefoil) and window.title() == "New knot (not saved)"
  expect window.reports("Possible matches: 1") and window.reports("• 3_1 (mirror image)")
}

test "a name that the file has at that moment keeps its diagram" {
  var window = after("{kink}s4_1\ro{pasted_lines(table_lines)}")
  _ = after("1 5 2 4 3 1 4 6 5 3 6 2 s3_1\r")
  window.press("y")
  expect window.tells("Added: 1. Already there: 1. Taken: 1 (4_1).")
  expect in_notebook("4_1") == entered(kink) and window.listed() == all_three
}

test "the notice has the table's first taken name, and a switched crossing isn't the same row" {
  _ = after("{kink}usa\rn{trefoil}sb\r")
  window = after("o{pasted_lines(["b: {kink}", "a: {kink}"])}y")
  expect window.tells("Added: 0. Already there: 0. Taken: 2 (b).")
}

test "one bad line keeps the whole table out" {
  (line, reason) = each(
    ("bad: [[1,2,1,2]]", "isn't a finished diagram"),
    ("4_1: [1,1,2,2]", "repeats an earlier line's name"),
  )
  lines = [table_lines[0].replace("3_1", "new")] + table_lines[1..] + [line]
  var window = after("{kink}s4_1\ro{pasted_lines(lines)}")
  expect window.tells("Not added: line 5 {reason}.")
  window.press("y")
  expect window.listed() == ["4_1"] and storage.load(path).knots.size == 1
}

test "a blank table isn't asked about" {
  window = after("o{pasted(" \r\r")}")
  expect window.tells("There's nothing to add.") and window.listed().is_empty()
}

test "if saving fails, none of the table is added" {
  var window = after("{kink}sa\ro{pasted_lines(table_lines)}")
  if each(true, false) { Fs.free_bytes = 200 } else { Fs.files[path].truncate(20) }
  before = copy Fs.files[path]
  window.press("y")
  expect window.tells("Not added") and window.listed() == ["a"] and Fs.files[path] == before
}

test "the list doesn't hide the start of a notice in any window" {
  (columns, rows) = (each(40, 80), each(10..=40))
  name = "a".repeat(each(50, 1000))
  var window = after("{kink}s{pasted(name)}\ro{pasted("{name}: {trefoil}")}y", (columns, rows))
  expect window.tells("Added: 0. Already there: 0. Taken: 1")
  window.press(pasted("a: [1,1,2]"))
  expect window.tells(`Not added: line 1 has a bad code at column 10: expected ",".`)
}

fn with_table(size: (Int, Int) = (80, 24)) -> Window {
  after("o{pasted_lines(table_lines)}y", size)
}

test "/ lists only the names that contain the search, and Del removes the one that's selected" {
  var window = with_table(each((80, 24), (60, 10)))
  window.press("/x")
  expect window.listed().is_empty() and not window.asks("Remove")
  window.press(escape)
  expect window.listed() == all_three

  window.press("/HOP\r")
  expect window.listed() == ["p. 12: Hopf"] and window.screen.contains("Find: HOP")
  window.press("{delete}y")
  expect storage.load(path).knots.keys() == ["3_1", "4_1"]
  window.press(escape)
  window.press("o")
  expect window.listed() == ["3_1", "4_1"]
}

test "closing the list forgets the search" {
  var window = with_table()
  window.press("/4\r{escape}")
  expect window.app.dialog is none
  window.press("o")
  expect window.listed() == all_three
}

test "every character goes to the search, typed or pasted" {
  text = each("xyq/?c 1,", "new: [1,1,2,2]")
  var window = with_table()
  window.press("/" + each(text, pasted(text), pasted("{text}\r"), "\t{text}"))
  expect window.screen.contains("Find: {text} ") and window.screen.contains("No name contains that")
  window.press("\r\r{delete}y")
  expect window.listed().is_empty() and storage.load(path).knots.size == 3
}

test "a search ignores case beyond ASCII, but not spaces" {
  _ = after("o{pasted_lines(["Éa: {kink}", "Straße 1: {kink}", "ΟΔΟΣ: {kink}"])}y")
  (search, name) = each(("éA", "Éa"), ("STRASSE", "Straße 1"), ("οδος", "ΟΔΟΣ"), (" ", "Straße 1"))
  expect after("o/{search}").listed() == [name]
}

test "a table can be pasted into a shortened list, which stays shortened" {
  var window = with_table()
  window.press("/_1\r{pasted_lines(["0_1: {kink}", "kink: {kink}"])}y")
  expect window.tells("Added: 2.") and window.listed() == ["0_1", "3_1", "4_1"]
}

test "the same entry stays selected when Esc restores the whole list" {
  var window = with_table()
  window.press("/hop{escape}")
  expect window.highlighted.contains("p. 12: Hopf")
}

test "whatever is searched for, Enter and Del act on the entry that's seen selected" (
  columns: Columns,
  rows: Rows,
  choices: List<u8>,
) {
  names = List.filled_by(40, index => "{["a", "B", "ab"][index % 3]}{index}")
  keys: List<Text> = ["/", "/a", "b", "1", backspace, down, down, up, end, page_down, "/{escape}"]
  var window = after("o{pasted_lines(names.map(name => "{name}: {kink}"))}y", (columns, rows))
  for choice in choices.first_items(12) {
    is_typing = window.screen.contains("Enter keep")
    key = keys[choice % keys.size]
    window.press(if key == backspace and not is_typing { "{key}n" } else { key })
  }

  seen = words_on(window.highlighted).first_where(word => names.has(word))
  if window.screen.contains("Enter keep") { window.press("\r") }
  expect (seen is none) == window.screen.contains("No name contains that.")

  if each(true, false) {
    window.press("\r")
    expect window.app.saved.map(saved => "{saved.name}") == seen
  } else {
    window.press("{delete}y")
    expect storage.load(path).knots.keys() == names.filter(name => name != seen)
  }
}

test "an entry is removed after y, and is then no longer a match or saved" {
  var window = after("{kink}sa\ro{delete}n{escape}")
  expect in_notebook("a") is not none and window.reports("Possible matches: 1")
  window.press("o{delete}y{escape}")
  expect in_notebook("a") is none and window.reports("Possible matches: 0")
  expect window.app.has_unsaved_work()
}

// The list of a1, a2, a3 and b, which is searched for a, with a2 selected.
fn with_a2_selected(size: (Int, Int) = (80, 24)) -> Window {
  saves = ["a1", "a2", "a3", "b"].map(name => "{kink}s{name}\rn").join("")
  after("{saves}o/a\r{down}", size)
}

test "the list stays open after Del, with its search, and the selection stays near" {
  var window = with_a2_selected()
  window.press(delete + each("n", escape))
  expect window.listed() == ["a1", "a2", "a3"] and window.selected() == "a2"

  window.press("{delete}y")
  expect window.listed() == ["a1", "a3"] and window.selected() == "a3"
  expect window.tells("Removed a2.")

  window.press("{delete}y")
  expect window.listed() == ["a1"] and window.selected() == "a1"
  expect storage.load(path).knots.keys() == ["a1", "b"]
}

test "Del removes nothing that the search hides, once the list is empty" {
  var window = with_a2_selected(each((80, 24), (40, 10)))
  window.press("{delete}y".repeat(5))
  expect window.screen.contains("No name contains that.")
  expect storage.load(path).knots.keys() == ["b"]
}

test "the list stays as it was if the removal fails" {
  var window = with_a2_selected()
  if each(true, false) { Fs.free_bytes = 0 } else { Fs.files[path].truncate(20) }
  window.press("{delete}y")
  expect window.tells("Not removed")
  expect window.listed() == ["a1", "a2", "a3"] and window.selected() == "a2"
}

test "the selection follows an entry that another window has changed and moved" {
  var window = with_a2_selected()
  _ = after("{trefoil}sa0\rs\x15a2\ry")
  window.press("{delete}y")
  expect window.tells("Not removed, since a2 has just been changed.")
  expect window.listed() == ["a0", "a1", "a2", "a3"] and window.selected() == "a2"
}

test "the selection keeps its row if the entry has gone, whatever another window has added" {
  var window = with_a2_selected()
  _ = after("{trefoil}sa0\r")
  window.press("{delete}y")
  expect window.listed() == ["a0", "a1", "a3"] and window.selected() == "a1"
}

test "a selection that's far down the list is still in view after Del" {
  names = List.filled_by(60, index => "k{index.zero_pad(2)}")
  table_paste = pasted_lines(names.map(name => "{name}: {kink}"))
  var window = after("o{table_paste}y{down.repeat(40)}", each((80, 24), (40, 10)))
  window.press("{delete}n")
  expect window.selected() == "k40"
  window.press("{delete}y")
  expect window.selected() == "k41" and window.tells("Removed k40.")
}

test "once another program has written over the notebook, the list changes nothing and won't open" {
  var window = with_two_knots()
  window.press("1 2 2 1 o")
  Fs.files[path] = copy "shopping list".bytes
  window.press("{delete}y")
  expect window.app.notice.starts_with("Not removed, since the notebook is damaged: ")
  expect window.tells("Not removed, since the notebook is damaged: ")

  window.press("{pasted("new: 1 1 2 2")}y")
  expect window.tells("Not added, since the notebook is damaged: ")
  expect window.listed() == ["kink", "trefoil"]

  window.press(escape)
  window.press("o")
  expect window.app.dialog is none and window.app.notice.starts_with("Can't read the notebook: ")
  expect window.tells("Can't read the notebook: ") and Fs.files[path] == "shopping list"
}

test "a table that the terminal doesn't mark as a paste removes nothing" {
  var window = with_two_knots()
  before = copy Fs.files[path]
  window.press("o" + each("proxy: 1 1 2 2", "Example by Kim: X[4,1,3,2], X[2,3,1,4]\r"))
  expect storage.load(path).knots.keys() == ["kink", "trefoil"] and Fs.files[path] == before
}

test "x in the list only gives a notice that names Del" {
  var window = with_two_knots()
  window.session.resize(each((80, 24), (40, 10)))
  window.press("ox")
  expect window.tells("Press Del to remove an entry.") and window.selected() == "kink"
  for keys in ["Enter open  Del remove  / find", "Paste add a table  Esc close"] {
    expect window.screen.contains(keys)
  }
}

test "in an empty list, x still gives its notice, and Del only takes that away" {
  var window = after("ox")
  expect window.screen.contains("No knots have been saved yet.")
  expect window.tells("Press Del to remove an entry.")
  window.press(delete)
  expect window.screen == after("o").screen and not Fs.files.has(path)
}

test "a narrow list has each short name whole, and all of its keys" {
  lines = [
    "10_124: {twisted_pair(10)}",
    "10_125: {twisted_pair(10)}",
    "big twist: {twisted_pair(25)}",
  ]
  var window = after("o{pasted_lines(lines)}y", (40, 10))
  for name in ["10_124", "10_125", "big twist"] {
    expect window.selected() == name
    for keys in ["Enter open  Del remove  / find", "Paste add a table  Esc close"] {
      expect window.screen.contains(keys)
    }

    window.press(down)
  }
}

test "a long name is whole in a wide list, and fills the row of a narrow one" {
  names = ["left", "right"].map(side => "notebook p. 12, the second sketch from the top, {side}")
  _ = after(names.map(name => "{kink}s{name}\rn").join(""))
  for name in names { expect after("o").screen.contains("│ {name}  ") }
  expect after("o", (40, 10)).screen.count("│ notebook p. 12, the second ske… ") == 2
}

type AnyColumns = Int where 16 <= it <= 140

// The text as a screen with room for all of it would show it.
fn drawn(text: Str) -> Text {
  var frame = tui.Frame.new((1000, 1))
  frame.put(0, 0, text, tui.Style {})
  frame.text().trim_end()
}

// Lists one entry, and checks its row against the name and the counts that it should have.
fn check_row(name: Name, keys: Str, counts: Str, size: (Int, Int)) {
  Fs.files.clear()
  crossings = entered(keys)
  _ = storage.update(path, book => book.put(name, crossings, none))
  rows = after("o", size).dialog_rows("Notebook") else panic("the list isn't open")
  room = tui.display_width(rows[0]) - 3  // for the padding and the scrollbar
  (row, whole) = (rows[0].trim(), drawn(name))
  if tui.display_width(whole) > room {
    expect row.ends_with("…") and whole.starts_with(row.trim_suffix("…"))

    // A wide character may leave one column over, and a tab the blanks that it's drawn as.
    left_out = whole.trim_prefix(row.trim_suffix("…"))
    blanks = left_out.size - left_out.trim_start().size
    expect room - 1 - blanks <= tui.display_width(row) <= room
    return
  }

  // What follows is set apart, or its "…" would make the name look shortened.
  expect row == whole or row.starts_with("{whole}  ")
  rest = row.trim_prefix(whole).trim()
  if tui.display_width(whole) + 2 + counts.size <= room {
    expect rest == counts
  } else {
    expect rest.is_empty() or (rest.ends_with("…") and counts.starts_with(rest.trim_suffix("…")))
  }
}

test "a name of any length is whole if it fits in its row, and else fills it" {
  (keys, counts) = each(
    (kink, "1 crossing, 3 colorings"),
    ("1 1 ", "1 crossing, not finished"),
    (pasted(twisted_pair(25)), "25 crossings, too large for results"),
  )
  columns = each(40, 80)
  for length in 1..columns { check_row("k".repeat(length), keys, counts, (columns, 10)) }
}

test "so is a name with any characters, in a window of any width" (
  columns: AnyColumns,
  rows: Rows,
  choices: List<u8>,
) {
  var name = "k"
  for choice in choices.first_items(20) {
    piece = name_pieces[choice % name_pieces.size]
    name.add(piece)

    // `check_row` measures a name by what it sees, so the name mustn't end in blanks.
    if piece.is_blank() { name.add("b") }
    check_row(name, kink, "1 crossing, 3 colorings", (columns, rows))
  }
}
