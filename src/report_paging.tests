// Paging through the report, and when it goes back to its top.
import system { FakeDisk }
import extra/term_ui as ui
import ./samples { keys_for, kink, separate_kinks, trefoil, trefoil_above }
import ./window {
  Columns, Digits, Rows, Window, after, click_first_row, down, editing_keys, escape, home,
  page_down, pasted, right, words_on,
}

with Fs, Disk, FileInfo, FileControl = FakeDisk.new()

test "Page Down reaches the end of a long report" {
  var window = after(keys_for(separate_kinks(30)))
  expect window.reports("Results are only computed for up to 24 crossings.")
  expect not window.screen.contains("30 separate pieces")
  window.press(page_down.repeat(10))
  expect window.screen.contains("30 separate pieces")
}

test "in a short window, the entries are shown and Page Down skips nothing" {
  var window = Window((80, 10))
  window.press(trefoil)
  first_page = window.screen
  window.press(page_down)
  expect (first_page + window.screen).contains("Possible matches: 0")
  expect first_page.contains("5    2    6    3 1st+3rd")
}

test "any window shows the cursor's row, and pages through every word of the report" (
  columns: Columns,
  rows: Rows,
  digits: Digits,
) {
  base = Int(10).pow(digits - 1)
  var window = after(trefoil_above(base) + home, (columns, rows))
  expect window.screen.lines().any(line => words_on(line).first_items(2) == ["1", "{base + 1}"])

  var seen = Set<Text>(), previous = ""
  while window.screen != previous {
    seen.extend(words_on(window.screen))
    previous = window.screen
    window.press(page_down)
  }

  for line in window.app.findings.report {
    for word in line.text.words() { expect seen.has(word) }
  }
}

test "the report goes back to its top after an edit, and after an undo" {
  var window = after("{trefoil}{page_down}{home}r", (80, 12))
  expect window.report_begins("This can't be a flat drawing. ? Was crossing 1 read clockwise?")
  window.press("{page_down}z")
  expect window.report_begins("Finished: it can be drawn on a sphere.")
}

test "an entry that's opened has its report shown from the top" {
  window = after("{trefoil}sleft\rn{kink}skink\r{page_down}o{down}\r", (80, 12))
  expect window.report_begins("Finished: it can be drawn on a sphere.")
  expect window.screen.contains("Bracket: A^7 - A^3 - A^-5")
}

test "the report stays where it is until the label that's being typed is entered" {
  var window = after("{trefoil}{page_down}", (80, 12))
  paged = window.report_rows()
  expect window.report_begins("Possible matches")
  for keys in ["{home}{right}{down}?{escape}", "4"] { window.press(keys) }
  expect window.report_rows() == paged

  window.press(" ")
  expect window.report_begins("This can't be a flat drawing. ! Strand 4 is used 3 times")
}

test "the report stays where it is at a save, and when a long label moves it below the table" {
  var window = after("{trefoil}{page_down}", (80, 12))
  window.press(each("sleft\r", "123456789"))
  expect window.report_begins("Possible matches")
}

// What the report shows in a window that has never been scrolled.
fn top_of_report(window: Window, size: (Int, Int)) -> List<Text> {
  var unscrolled = Window { app: window.app, session: ui.Session.new(size) }
  unscrolled.press("")
  unscrolled.report_rows()
}

// A long label widens the table, and a long notice takes rows, so that the report wraps otherwise.
fn layout(window: Window) -> (Int?, Size) {
  (window.screen.find_bytes("╮"), window.report_rows().size)
}

// Each of these leaves no dialog open. A y with no question to answer does nothing.
const departures: List<Text> = ["ny", "o\ry", "o{down}\ry", "{pasted(trefoil)}y"]

const other_steps: List<Text> = [
  escape,
  "?{escape}",
  "o{escape}",
  "s{escape}",
  "s\x15a\ry",
  pasted("not a code"),
  click_first_row,
]

test "the report is at its top for each new diagram, and otherwise stays where it's paged to" (
  columns: Columns,
  rows: Rows,
  choices: List<u8>,
) {
  steps = editing_keys.map(key => "{key}") + departures + other_steps
  _ = after("{kink}sb\r")
  var window = after("{trefoil}sa\r", (columns, rows))
  for choice in choices.first_items(20) {
    keys = steps[choice % steps.size]
    window.press(page_down)
    before = copy window
    window.press(keys)
    if window.app.form.crossings != before.app.form.crossings or departures.has(keys) {
      expect window.report_rows() == top_of_report(window, (columns, rows))
    } else if window.app.findings == before.app.findings and layout(window) == layout(before) {
      expect window.report_rows() == before.report_rows()
    }
  }
}
