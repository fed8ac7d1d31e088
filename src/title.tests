// The title above the report, which has the knot's name and says if it isn't saved.
import system { FakeDisk }
import ./notebook { Name }
import ./samples { kink, name_pieces, trefoil, trefoil_above }
import ./storage
import ./window { Columns, Digits, after, entered, home, path }

with Fs, Disk, FileInfo, FileControl = FakeDisk.new()

test "a long name is shortened in the title, so that (not saved) shows" {
  name = "Trefoil from the margin of page 112, second try"
  (columns, start) = each((80, "Trefoil from the margin of p"), (40, "Trefoil from the margin"))
  var window = after("{trefoil}s{name}\r{home}u", (columns, 24))
  expect storage.load(path).knots.keys() == [name]
  expect window.title() == "{start}… (not saved)"
  window.press("z")
  expect window.title().starts_with(start) and not window.screen.contains("not saved")
}

test "a tab in a name doesn't hide (not saved)" {
  name: Name = "k結び目 3_1a結び目結び目Trefoil\t"
  crossings = entered(kink)
  _ = storage.update(path, book => book.put(name, crossings, none))
  expect after("o\r7", (48, 10)).title().ends_with(" (not saved)")
}

test "any title says when work is unsaved, after as much of the name as fits" (
  columns: Columns,
  digits: Digits,
  choices: List<u8>,
) {
  name: Name = "k" + choices.map(choice => name_pieces[choice % name_pieces.size]).join("")
  crossings = entered(trefoil_above(Int(10).pow(digits - 1)))
  _ = storage.update(path, book => book.put(name, crossings, none))
  var window = after("o\r", (columns, 10))
  expect not window.title().contains("not saved")

  window.press(each("{home}u", "7"))
  expect window.title().ends_with(" (not saved)")
  shown = window.title().trim_suffix(" (not saved)")
  if shown == name or name.has('\t') or name.has('\n') { return }
  expect shown.ends_with("…") and name.starts_with(shown.trim_suffix("…"))

  // A wide character may leave one column over.
  expect not window.screen.contains("(not saved) ──")
}
