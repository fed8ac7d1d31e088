// The question about unsaved work, before the diagram in the form is left.
import system { FakeDisk }
import ./samples { kink, trefoil }
import ./window { after, path }

with Fs, Disk, FileInfo, FileControl = FakeDisk.new()

test "unsaved work is only discarded after y" {
  _ = after("{trefoil}sa\r")
  (work, leave) = (each(kink, "7"), each("q", "n", "o\r"))
  var window = after("{work}{leave}")
  expect window.screen.contains("isn't saved. Discard it?")
  window.press("n")
  expect window.app.has_unsaved_work() and not window.session.has_quit()
  window.press("{leave}y")
  expect if leave == "q" { window.session.has_quit() } else { not window.app.has_unsaved_work() }
}

test "a saved diagram isn't dropped without a question once its notebook is cut short" {
  var window = after("{trefoil}sa\r")
  Fs.files[path].truncate(20)
  window.press("s\r")
  expect window.screen.contains("Not saved, since the notebook is damaged")
  window.press("q")
  expect window.screen.contains("Discard it?") and not window.session.has_quit()
}
