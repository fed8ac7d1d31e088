import system { FakeDisk }
import ./crossing { Crossing }
import ./numbering
import ./pd_code
import ./samples { SketchSize, kink, recopied, sketch, trefoil }
import ./window {
  Columns, Rows, Window, after, click_first_row, down, end, escape, home, page_down, page_up,
  pasted, path, up, wheel_down,
}

with Fs, Disk, FileInfo, FileControl = FakeDisk.new()

// Everything that's between the heading and the hint.
fn Window.code_rows(self) -> List<Text> {
  lines = @screen.lines()
  expect lines[0].starts_with("PD code") and lines[lines.size - 1].contains("Esc close")
  lines[1..lines.size - 1].filter(line => not line.is_blank()).map(line => "{line.trim_end()}")
}

test "c shows the renumbered code, and Esc returns to my own labels" {
  keys = "10 50 70 40 30 20 50 10 40 70 20 30 "
  var window = after("{keys}c")
  expect window.code_rows() == ["PD[X[6,3,1,4], X[4,1,5,2], X[2,5,3,6]]"]
  window.press(escape)
  expect window.screen == after(keys).screen and not Fs.files.has(path)

  window.press("u{up}u{up}uc")
  expect window.code_rows() == ["PD[X[3,1,4,6], X[1,5,2,4], X[5,3,6,2]]"]
  from_code = after(pasted(window.code_rows()[0]))
  window.press(escape)
  expect each(window, from_code).reports("Bracket: -A^5 - A^-3 + A^-7")
}

test "only a finished diagram has a code" {
  window = after(each("", "1 1 2 ", pasted("[[1,5,2,4],[3,6,4,1],[5,2,6,3]]"), "{kink}7") + "c")
  expect window.tells("Only a finished diagram has a code.") and window.app.dialog is none
}

test "a half-typed label counts toward the code, and stays half typed" {
  var window = after("1 1 2 2c")
  expect window.code_rows() == ["PD[X[1,1,2,2]]"]
  window.press(escape)
  expect window.app.form == after("1 1 2 2").app.form
}

test "a code from the tables is given back unchanged" {
  code = each("PD[X[1,2,2,1]]", "PD[X[4,1,3,2], X[2,3,1,4]]")
  expect after("{pasted(code)}c").code_rows() == [code]
}

test "a code wraps between crossings" {
  code = "PD[X[6,1,7,2], X[10,7,5,8], X[4,5,1,6], X[2,10,3,9], X[8,4,9,3]]"
  expect after("{pasted(code)}c").code_rows() == [code]
  expect after("{pasted(code)}c", (40, 10)).code_rows()
    == ["PD[X[6,1,7,2], X[10,7,5,8], X[4,5,1,6],", "X[2,10,3,9], X[8,4,9,3]]"]
}

test "nothing reaches the form or scrolls the report while the code shows" {
  var window = after("{trefoil}{page_down}", (80, 12))
  before = copy window
  window.press("c" + each("7 xuzq", up, page_up, click_first_row, wheel_down, pasted(kink)))
  expect window.code_rows().size == 1
  window.press(escape)
  expect window.screen == before.screen and window.app.form == before.app.form
}

test "Ctrl-C still quits" { expect after("{kink}c\x03").session.has_quit() }

fn showing(crossings: [Crossing], size: (Int, Int)) -> Window {
  var window = Window(size)
  window.app.leave(:paste(Frozen.of(copy crossings)))
  window.press("c")
  window
}

test "the keys and the wheel scroll a long code, and stop at its ends" {
  var window = showing(sketch(100, 1), (40, 10))
  all_rows = showing(sketch(100, 1), (40, 200)).code_rows()
  last = all_rows.size - 8
  moves = [(up, 0), (down, 1), (page_down, 9), (wheel_down, 12), (page_up, 4), (end, last)]
  for (key, top) in moves[..] + [(down, last), (up, last - 1), (home, 0), (end, last)] {
    window.press(key)
    expect window.code_rows() == all_rows[top..top + 8]
    expect window.screen.contains("rows {top + 1} to {top + 8} of {all_rows.size}")
  }

  window.session.resize((40, 200))
  window.press("")
  expect window.code_rows() == all_rows
}

test "in any window, the rows have the whole code and nothing else" (
  columns: Columns,
  rows: Rows,
  size: SketchSize,
  seed: u64,
) {
  crossings = recopied(sketch(4 * size, seed), seed)
  var window = showing(crossings, (columns, rows))
  var seen = window.code_rows()
  while not seen[seen.size - 1].ends_with("]]") {
    window.press(down)
    row = window.code_rows()[rows - 3]
    expect not seen.has(row)
    seen.push(row)
  }

  expect seen.join(" ") == pd_code.words(numbering.as_in_tables(crossings) else []).join(" ")
}
