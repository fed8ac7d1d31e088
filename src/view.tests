import system { FakeDisk }
import ./window { after, escape, page_down }

with Fs, Disk, FileInfo, FileControl = FakeDisk.new()

test "? explains the keys, and the form takes none until it's closed" {
  var window = after("?1 ")
  expect window.screen.contains("reverse a crossing") and window.app.form.crossings.is_empty()
  window.press(escape)
  expect window.app.dialog is none
}

test "the help explains pasting, searching and the code's numbering" {
  var window = after("?")
  for key in ["Paste ", "show the diagram's PD code", "/ in the list", "marks pastes"] {
    expect window.screen.contains(key)
  }

  var later_pages = ""
  for _ in 0..2 {
    window.press(page_down)
    later_pages.add(window.screen)
  }

  for topic in ["A PD code looks like", "Paste a table", "After /", "c renumbers", "clipboard"] {
    expect later_pages.contains(topic)
  }
}

test "the help says that Del removes an entry" {
  expect after("?").screen.contains("Del in the list  remove the entry")
}

test "the help explains the writhe and the Jones polynomial" {
  page = after("?{page_down}").screen
  expect page.contains("Writhe adds up") and page.contains("Jones is the Jones polynomial")
}
