// Opening and reading the help.
import system { FakeDisk }
import ./window { Columns, Rows, after, escape, page_down, words_on }

with Fs, Disk, FileInfo, FileControl = FakeDisk.new()

test "? explains the keys, and the form takes none until it's closed" {
  var window = after("?1 ")
  expect window.screen.contains("reverse a crossing") and window.app.form.crossings.is_empty()
  window.press(escape)
  expect window.app.dialog is none
}

test "the help explains pasting, searching and the code's numbering" {
  var window = after("?")
  for key in ["Paste ", "show the diagram's PD code", "/ in the list", "marks pastes"] {
    expect window.screen.contains(key)
  }

  var later_pages = ""
  for _ in 0..2 {
    window.press(page_down)
    later_pages.add(window.screen)
  }

  for topic in ["A PD code looks like", "Paste a table", "After /", "c renumbers", "clipboard"] {
    expect later_pages.contains(topic)
  }
}

test "the help says that Del removes an entry" {
  expect after("?").screen.contains("Del in the list  remove the entry")
}

test "the help explains the writhe and the Jones polynomial" {
  page = after("?{page_down}").screen
  expect page.contains("Writhe adds up") and page.contains("Jones is the Jones polynomial")
}

// Returns the words of the help, in order, as they're read by paging to its end.
fn words_of_help(size: (Int, Int)) -> List<Text> {
  var window = after("?", size), read = List<Text>(), previous = ""
  while window.screen != previous {
    page = window.dialog_rows("Help") else panic("the help isn't open")
    var repeated = min(page.size, read.size)
    while read.last_items(repeated) != page[..repeated] { repeated -= 1 }
    read.extend(page[repeated..])
    previous = window.screen
    window.press(page_down)
  }

  words_on(read.join(" ").replace("─", ""))
}

test "the smallest window's help has the same words as a wide one's" {
  words = words_of_help((40, 10))
  expect words.join(" ").contains("save, open the notebook, start a new knot")
  expect words == words_of_help((80, 24))
}

// A line may break after a hyphen, so this leaves the spaces out.
test "any window shows all of the help, in order" (columns: Columns, rows: Rows) {
  written = keys.map(((key, meaning)) => "{key} {meaning}") + explanations + ["Esc close"]
  expect words_of_help((columns, rows)).join("") == words_on(written.join(" ")).join("")
}
