// How a row of the notebook's list is shared between a name and its counts.
import system { FakeDisk }
import extra/tui
import ./notebook { Name }
import ./samples { kink, name_pieces, twisted_pair }
import ./storage
import ./window { Rows, after, entered, pasted, path }

with Fs, Disk, FileInfo, FileControl = FakeDisk.new()

type AnyColumns = Int where 16 <= it <= 140

// The text as a screen with room for all of it would show it.
fn drawn(text: Str) -> Text {
  var frame = tui.Frame.new((1000, 1))
  frame.put(0, 0, text, tui.Style {})
  frame.text().trim_end()
}

// Lists one entry, and checks its row against the name and the counts that it should have.
fn check_row(name: Name, keys: Str, counts: Str, size: (Int, Int)) {
  Fs.files.clear()
  crossings = entered(keys)
  _ = storage.update(path, book => book.put(name, crossings, none))
  rows = after("o", size).dialog_rows("Notebook") else panic("the list isn't open")
  room = tui.display_width(rows[0]) - 3  // for the padding and the scrollbar
  (row, whole) = (rows[0].trim(), drawn(name))
  if tui.display_width(whole) > room {
    expect row.ends_with("…") and whole.starts_with(row.trim_suffix("…"))

    // A wide character may leave one column over, and a tab the blanks that it's drawn as.
    left_out = whole.trim_prefix(row.trim_suffix("…"))
    blanks = left_out.size - left_out.trim_start().size
    expect room - 1 - blanks <= tui.display_width(row) <= room
    return
  }

  // What follows is set apart, or its "…" would make the name look shortened.
  expect row == whole or row.starts_with("{whole}  ")
  rest = row.trim_prefix(whole).trim()
  if tui.display_width(whole) + 2 + counts.size <= room {
    expect rest == counts
  } else {
    expect rest.is_empty() or (rest.ends_with("…") and counts.starts_with(rest.trim_suffix("…")))
  }
}

test "a name of any length is whole if it fits in its row, and else fills it" {
  (keys, counts) = each(
    (kink, "1 crossing, 3 colorings"),
    ("1 1 ", "1 crossing, not finished"),
    (pasted(twisted_pair(25)), "25 crossings, too large for results"),
  )
  columns = each(40, 80)
  for length in 1..columns { check_row("k".repeat(length), keys, counts, (columns, 10)) }
}

test "so is a name with any characters, in a window of any width" (
  columns: AnyColumns,
  rows: Rows,
  choices: List<u8>,
) {
  var name = "k"
  for choice in choices.first_items(20) {
    piece = name_pieces[choice % name_pieces.size]
    name.add(piece)

    // `check_row` measures a name by what it sees, so the name mustn't end in blanks.
    if piece.is_blank() { name.add("b") }
    check_row(name, kink, "1 crossing, 3 colorings", (columns, rows))
  }
}
