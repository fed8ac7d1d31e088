import system { FakeDisk }
import ./samples { kink, trefoil }
import ./window { after, delete, down, entered, escape, in_notebook, page_down }

with Fs, Disk, FileInfo, FileControl = FakeDisk.new()

test "o lists the notebook, and Enter opens an entry" {
  expect after("o\r{delete}").screen.contains("No knots have been saved yet.")
  var window = after("{trefoil}sb\rn1 1 sa\rno")
  expect window.screen.contains("1 crossing, not finished")
  expect window.screen.contains("3 crossings, 9 colorings")

  window.press("{down}\rz")
  expect window.app.form.crossings == entered(trefoil) and not window.app.has_unsaved_work()
}

test "an entry is removed after y, and is then no longer a match or saved" {
  var window = after("{kink}sa\ro{delete}n{escape}")
  expect in_notebook("a") is not none and window.reports("Possible matches: 1")
  window.press("o{delete}y{escape}")
  expect in_notebook("a") is none and window.reports("Possible matches: 0")
  expect window.app.has_unsaved_work()
}

test "? explains the keys, and the form takes none until it's closed" {
  var window = after("?1 ")
  expect window.screen.contains("reverse a crossing") and window.app.form.crossings.is_empty()
  window.press(escape)
  expect window.app.dialog is none
}

test "the help explains pasting, searching and the code's numbering" {
  var window = after("?")
  for key in ["Paste ", "show the diagram's PD code", "/ in the list", "marks pastes"] {
    expect window.screen.contains(key)
  }

  var later_pages = ""
  for _ in 0..2 {
    window.press(page_down)
    later_pages.add(window.screen)
  }

  for topic in ["A PD code looks like", "Paste a table", "After /", "c renumbers", "clipboard"] {
    expect later_pages.contains(topic)
  }
}

test "the help says that Del removes an entry" {
  expect after("?").screen.contains("Del in the list  remove the entry")
}

test "the help explains the writhe and the Jones polynomial" {
  page = after("?{page_down}").screen
  expect page.contains("Writhe adds up") and page.contains("Jones is the Jones polynomial")
}
