// The notebook's list, and pasting a table into it.
import system { FakeDisk }
import ./storage
import ./window { after, entered, escape, in_notebook, kink, knot_table, pasted, path, trefoil }

with Fs, Disk, FileInfo, FileControl = FakeDisk.new()

const all_three: List<Text> = ["3_1", "4_1", "p. 12: Hopf"]

fn pasted_lines(lines: [Text]) -> Text { pasted(lines.join("\r")) }

test "a table is added after y, and the form's matches include it at once" {
  paste = pasted(knot_table.join(each("\r", "\n", "\r\n")))
  var window = after("{trefoil}o{paste}")
  expect window.asks("Add this table of 3 knots to the notebook?")
  window.press(each("n", escape))
  expect not Fs.files.has(path) and window.listed().is_empty()

  window.press("{paste}y")
  expect window.tells("Added: 3. Already there: 0. Taken: 0.")
  expect window.listed() == all_three and storage.load(path).knots.size == 3

  window.press(escape)
  expect window.app.form.crossings == entered(trefoil) and window.title() == "New knot (not saved)"
  expect window.reports("Possible matches: 1") and window.reports("• 3_1 (mirror image)")
}

test "a name that the file has at that moment keeps its diagram" {
  var window = after("{kink}s4_1\ro{pasted_lines(knot_table)}")
  _ = after("1 5 2 4 3 1 4 6 5 3 6 2 s3_1\r")
  window.press("y")
  expect window.tells("Added: 1. Already there: 1. Taken: 1 (4_1).")
  expect in_notebook("4_1") == entered(kink) and window.listed() == all_three
}

test "the notice has the table's first taken name, and a switched crossing isn't the same row" {
  _ = after("{kink}usa\rn{trefoil}sb\r")
  window = after("o{pasted_lines(["b: {kink}", "a: {kink}"])}y")
  expect window.tells("Added: 0. Already there: 0. Taken: 2 (b).")
}

test "one bad line keeps the whole table out" {
  (line, reason) = each(
    ("bad: [[1,2,1,2]]", "isn't a finished diagram"),
    ("4_1: [1,1,2,2]", "repeats an earlier line's name"),
  )
  lines = [knot_table[0].replace("3_1", "new")] + knot_table[1..] + [line]
  var window = after("{kink}s4_1\ro{pasted_lines(lines)}")
  expect window.tells("Not added: line 5 {reason}.")
  window.press("y")
  expect window.listed() == ["4_1"] and storage.load(path).knots.size == 1
}

test "a blank table isn't asked about" {
  window = after("o{pasted(" \r\r")}")
  expect window.tells("There's nothing to add.") and window.listed().is_empty()
}

test "if saving fails, none of the table is added" {
  var window = after("{kink}sa\ro{pasted_lines(knot_table)}")
  if each(true, false) { Fs.free_bytes = 200 } else { Fs.files[path].truncate(20) }
  before = copy Fs.files[path]
  window.press("y")
  expect window.tells("Not added") and window.listed() == ["a"] and Fs.files[path] == before
}

test "the list doesn't hide the start of a notice in any window" {
  (columns, rows) = (each(40, 80), each(10..=40))
  name = "a".repeat(each(50, 1000))
  var window = after("{kink}s{pasted(name)}\ro{pasted("{name}: {trefoil}")}y", (columns, rows))
  expect window.tells("Added: 0. Already there: 0. Taken: 1")
  window.press(pasted("a: [1,1,2]"))
  expect window.tells(`Not added: line 1 has a bad code at column 10: expected ",".`)
}
