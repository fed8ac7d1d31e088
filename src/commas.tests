// Ending labels with commas, and the Space that may follow one.
import system { FakeDisk }
import ./crossing { Crossing, Label }
import ./samples { kink, trefoil }
import ./window {
  Window, after, click_first_row, end, entered, home, in_notebook, left, page_down, pasted, up,
}

with Fs, Disk, FileInfo, FileControl = FakeDisk.new()

test "a comma ends a label, with or without a Space after it" {
  window = after(each("1,4,2,5,3,6,4,1,5,2,6,3,", "1, 4, 2, 5, 3, 6, 4, 1, 5, 2, 6, 3, "))
  expect window.app.form.crossings == entered(trefoil)
  expect window.reports("Three-colorings: 9 (6 nontrivial) Bracket: A^7 - A^3 - A^-5")
}

test "any other comma does nothing, and nor does the one Space after it" {
  form = after(",1,,4 , 2,").app.form
  expect form.crossings == [Crossing { strands: [1, 4, 2, none] }]
  expect (form.row, form.column) == (0, 3)
  expect entered("1,  4,") == [Crossing { strands: [1, none, 4, none] }]
}

test "a Space acts as usual if anything came between it and the comma" {
  between = each("a", "\x1bu", page_down, "??", pasted("7"), click_first_row)
  expect after("1 1 2 2 3,{between} ").app.form.column == 2
}

test "commas and spaces are ordinary characters in a name, and the help mentions the comma" {
  _ = after("1,1,2,2,sa, b,,  c\r")
  expect in_notebook("a, b,,  c") == entered(kink)
  expect after("?").screen.contains("Comma")
}

test "commas give the same form as Spaces, wherever the labels are typed" (
  labels: List<(Label, u8, u8)>,
) {
  var with_commas = Window((80, 24)), with_spaces = Window((80, 24))
  for (label, ending, choice) in labels.first_items(20) {
    move = ["", "", "", up, left, home, end, "u", "x", "z"][choice % 10]
    with_commas.press("{move}{label}{[",", ", "][ending % 2]}")
    with_spaces.press("{move}{label} ")
    expect with_commas.app.form == with_spaces.app.form
  }
}
