// The question about unsaved work, before the diagram in the form is left.
import system { FakeDisk }
import ./samples { kink, trefoil }
import ./window { after, down, path, with_two_knots }

with Fs, Disk, FileInfo, FileControl = FakeDisk.new()

test "unsaved work is only discarded after y" {
  _ = after("{trefoil}sa\r")
  (work, leave) = (each(kink, "7"), each("q", "n", "o\r"))
  var window = after("{work}{leave}")
  expect window.screen.contains("isn't saved. Discard it?")
  window.press("n")
  expect window.app.has_unsaved_work() and not window.session.has_quit()
  window.press("{leave}y")
  expect if leave == "q" { window.session.has_quit() } else { not window.app.has_unsaved_work() }
}

test "opening an entry over unsaved work closes the list after n, and can't be undone after y" {
  var window = with_two_knots()
  window.press("1 2 o/tre\r\r")
  expect window.asks("This diagram isn't saved. Discard it?")
  window.press("n")
  expect window.app.dialog is none and window.marked_row(1) == "1 1 2 · ·"

  window.press("o{down}\ry")
  expect window.title() == "trefoil"
  window.press("z")
  expect window.tells("There's nothing to undo.")
}

test "a saved diagram isn't dropped without a question once its notebook is cut short" {
  var window = after("{trefoil}sa\r")
  Fs.files[path].truncate(20)
  window.press("s\r")
  expect window.screen.contains("Not saved, since the notebook is damaged")
  window.press("q")
  expect window.screen.contains("Discard it?") and not window.session.has_quit()
}
