// Entering labels in the form, changing its rows, and undoing that.
import system { FakeDisk }
import ./crossing { Crossing }
import ./mistakes
import ./samples { diagram, trefoil }
import ./window {
  after, backspace, click_first_row, delete, down, editing_keys, end, entered, escape, home, left,
  shift_tab, up,
}

with Fs, Disk, FileInfo, FileControl = FakeDisk.new()

test "labels fill the rows, with or without a stop at the last column" {
  rows = [Crossing { strands: [1, 4, 2, 5] }, Crossing { strands: [3, 16, none, none] }]
  expect entered(each("1 4 2 5 3 16 ", "1\r4\r2\r5\r\r3\t16\t")) == rows
}

test "u notes that the other two strands pass underneath" {
  expect entered(each("1 4 2 5 u", "1 4 2 5u", "u1 4 2 5 "))
    == [Crossing { strands: [1, 4, 2, 5], under: :second_and_fourth }]
  expect after("1 4 2 5 ").screen.contains("5 ───────── 4")
  expect after("1 4 2 5 u").screen.contains("5 ─── │ ─── 4")
}

test "a label isn't entered until the cursor leaves it" {
  expect entered("12").is_empty() and after("12").screen.contains("12_")
  expect entered("12" + each(" ", left, up, down, end))[0].strands[0] == 12
}

test "typing replaces an entry, and Backspace and Delete take one back" {
  expect entered("1 4 2 5 {home}79{backspace}8 ")[0].strands == [78, 4, 2, 5]
  expect entered("1 4 2 5 {backspace}{backspace}")[0].strands == [1, 4, 2, none]
  expect entered("1 4 2 5 {home}{delete}")[0].strands == [none, 4, 2, 5]
}

test "Shift-Tab steps back into the row above, and Esc drops a label that's half typed" {
  var window = after("1 4 2 5 3 {shift_tab.repeat(3)}7 ")
  expect window.marked_row(1) == "1 1 4 2 7"
  window.press("25")
  expect window.marked_row(2) == "2 25_ · · ·"
  window.press(escape)
  expect window.marked_row(2) == "2 3 · · ·"
}

test "a click enters the label that's being typed, and keeps the cursor's column" {
  window = after("1 4 2 5 3 6 41{click_first_row}9 ")
  expect window.app.form.crossings == diagram("1 4 9 5, 3 6 41 _")
}

test "a row that was begun by mistake goes away when it's cleared" {
  expect entered("1 1 2 2 3 {left}{delete}").size == 1
}

test "a label that's too large is refused" {
  expect after("9223372036854775808").screen.contains("too large")
  expect entered("9223372036854775807 ")[0].strands[0] == Int.max_value()
}

test "x removes a crossing, and z takes back one change at a time" {
  var window = after("{trefoil}{up}x")
  expect window.app.form.crossings == entered("1 4 2 5 5 2 6 3 ")

  window.press("z")
  expect window.app.form.crossings == entered(trefoil) and window.reports("Finished")

  window.press("7zzz")
  expect window.app.form.crossings == entered("1 4 2 5 3 6 4 1 5 2 ")
  expect after("z").screen.contains("nothing to undo")
}

test "whatever is typed, the report is up to date and all of it can be undone" (choices: List<u8>) {
  keys = choices.first_items(60).map(choice => editing_keys[choice % editing_keys.size])
  var window = after(keys.join(""))
  expect window.app.findings.mistakes == mistakes.find(window.app.form.crossings)
  window.press("z".repeat(keys.size))
  expect window.app.form.crossings.is_empty()
}
