// Pasting a code into the form.
import system { FakeDisk }
import ./samples { kink, table_lines, trefoil }
import ./window { after, entered, escape, in_notebook, pasted, path }

with Fs, Disk, FileInfo, FileControl = FakeDisk.new()

test "a pasted code starts a new knot with its rows" {
  window = after(
    pasted(
      each(
        "PD[X[1,4,2,5], X[3,6,4,1], X[5,2,6,3]]",
        `{{1, 4, 2, 5},` + "\r" + `{3, 6, 4, 1}, {5, 2, 6, 3}}`,
        "(1,4,2,5) (3,6,4,1) (5,2,6,3)",
        "1 4 2 5 3 6 4 1 5 2 6 3",
      )
    )
  )
  expect window.app.form.crossings == entered(trefoil)
  expect window.reports("Three-colorings: 9 (6 nontrivial) Bracket: A^7 - A^3 - A^-5")
  expect window.title() == "New knot (not saved)"
}

const misread = "[[1,5,2,4],[3,6,4,1],[5,2,6,3]]"

test "a paste asks about unsaved work, and leaves a saved entry as it was" {
  var window = after(trefoil + pasted(misread))
  expect window.asks("Discard it?")
  window.press("n")
  expect window.app.form.crossings == entered(trefoil)

  window.press("sleft\r{pasted(misread)}")
  expect window.app.dialog is none and window.title() == "New knot (not saved)"
  expect window.reports("Was crossing 1 read clockwise?")
  window.press("s")
  expect window.app.dialog == :naming("") and in_notebook("left") == entered(trefoil)
}

test "after y the pasted rows replace the work, and can't be undone into it" {
  window = after("{each(trefoil, "7")}{pasted("[1,1,2,2]")}yz")
  expect window.app.form.crossings == entered(kink) and window.app.form.typed is none
  expect window.tells("nothing to undo")
}

test "a paste asks about a saved diagram that the notebook has since lost" {
  var window = after("{trefoil}sleft\r")
  Fs.files[path] = []
  window.press(pasted(misread))
  expect window.asks("Discard it?")
}

test "any other paste changes nothing, and a notice says where it went wrong" {
  (text, column) = each(
    ("[[1,4,2],[3,6,4,1]]", 8),
    ("[[1,4,2,5],[3,6,4,1]", 21),
    ("[1,1,2,2)", 9),
    ("X[1,1,-2,-2]", 7),
    ("X[1,1,2,9223372036854775808]", 9),
    ("4 6 2", 6),
    ("PD[]", 4),
    (table_lines.join("\r"), 2),
  )
  var window = after(trefoil + each("", "7"), each((80, 24), (40, 10)))
  before = copy window.app.form
  window.press(pasted(text))
  expect window.tells("Not a PD code at line 1, column {column}: ")
  expect window.app.dialog is none and window.app.form == before
}

test "a good paste takes away the notice about a bad one" {
  expect not after(pasted("4 6 2") + pasted(kink)).tells("Not a PD code")
}

test "a paste in a name is part of the name, and one over a question or the help does nothing" {
  _ = after("{trefoil}s{pasted("[1,1,2,2]")}\r")
  expect in_notebook("[1,1,2,2]") == entered(trefoil)

  window = after("{trefoil}{each("n", "?")}{pasted(each("y", "[1,1,2,2]"))}{escape}")
  expect window.app.form.crossings == entered(trefoil) and window.app.dialog is none
}
