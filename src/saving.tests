// Saving the form in the notebook, and the question about replacing an entry.
import io
import system { FakeDisk }
import ./samples { kink, trefoil }
import ./storage
import ./window { after, delete, entered, escape, in_notebook, path }

with Fs, Disk, FileInfo, FileControl = FakeDisk.new()

test "s saves the knot under a name, with the label that's being typed" {
  window = after("1 1 2 2s quirk 3_1 \r")
  expect in_notebook("quirk 3_1") == entered(kink)
  expect window.screen.contains("Saved as quirk 3_1.") and not window.screen.contains("not saved")
}

test "an unfinished diagram can be saved, and saved again under its name" {
  var window = after("1 1 sdraft\r")
  window.press("2 2 ")
  expect window.screen.contains("draft (not saved)")
  window.press("s\r")
  expect in_notebook("draft") == entered(kink)
}

test "nothing is saved without a crossing and a name" {
  expect after("s").screen.contains("nothing to save")
  expect after("{kink}s  \r").screen.contains("needs a name")
  expect after("{kink}sa{escape}").app.dialog is none
  expect not Fs.files.has(path)
}

test "another entry's name is only taken after y" {
  _ = after("{kink}sa\r")
  var window = after("{trefoil}sa\r")
  expect window.screen.contains("different diagram named a")
  window.press("n")
  expect in_notebook("a") == entered(kink) and window.app.has_unsaved_work()
  window.press("sa\ry")
  expect in_notebook("a") == entered(trefoil)
}

test "the question names the entry, even where it wraps" {
  _ = after("{kink}saaa\r")
  expect after("{trefoil}saaa\r").asks("has a different diagram named aaa. Replace it?")
}

test "an entry that another window has changed isn't replaced without a question" {
  var first = after("{kink}sa\r")
  _ = after("{trefoil}sa\ry")
  first.press("us\r")
  expect first.screen.contains("Are you sure?") and in_notebook("a") == entered(trefoil)
}

test "a diagram that turns out to have been replaced is no longer saved, or a match" {
  var first = after("{kink}sa\ro")
  _ = after("{trefoil}sa\ry")
  for keys in each(["{delete}y", escape], [escape, "s\rn"]) { first.press(keys) }
  expect in_notebook("a") == entered(trefoil) and first.reports("Possible matches: 0")
  first.press("q")
  expect first.screen.contains("Discard it?") and not first.session.has_quit()
}

test "a save that fails says so, and keeps the form and the notebook" {
  _ = after("{trefoil}sb\r")
  Fs.free_bytes = 0
  window = after("{kink}sa\r")
  expect window.screen.contains("Not saved: ") and window.app.has_unsaved_work()
  expect in_notebook("b") == entered(trefoil) and in_notebook("a") is none
}

test "a save starts a new notebook once another program has emptied or removed it" {
  var window = after("{trefoil}sa\rn{kink}")
  if each(true, false) { Fs.files[path] = [] } else { io.remove(path) }
  window.press("sb\r")
  expect storage.load(path).knots.keys() == ["b"] and window.app.dialog is none
}
