import system { FakeDisk }
import ./samples { keys_for, kink, separate_kinks, trefoil, trefoil_above }
import ./window {
  Columns, Digits, Rows, Window, after, click_first_row, delete, down, editing_keys, entered,
  escape, home, in_notebook, page_down, pasted, right, words_on,
}

with Fs, Disk, FileInfo, FileControl = FakeDisk.new()

test "loops and regions are traced as the crossings come" {
  var window = after("1 4 2 5 3 6 4 1 ")
  expect window.screen.contains("Loops: 0 closed, 2 open")
  expect window.screen.contains("… 2 → 1 → 6 …")
  expect window.screen.contains("Regions: 1 closed, 1 open")
  expect window.screen.contains("loose ends 3 6 2 5")

  window.press("5 2 6 3 ")
  expect window.screen.contains("1 → 2 → 3 → 4 → 5 → 6 → 1")
  expect window.screen.contains("Regions: 5 closed, 0 open")
}

test "Page Down reaches the end of a long report" {
  var window = after(keys_for(separate_kinks(30)))
  expect window.reports("Results are only computed for up to 24 crossings.")
  expect not window.screen.contains("30 separate pieces")
  window.press(page_down.repeat(10))
  expect window.screen.contains("30 separate pieces")
}

test "it says what's missing from an unfinished diagram" {
  window = after("1 4 2 5 3 6 4 ")
  expect window.reports("flat so far. Used only once: 1 2 3 5 6 Still blank at crossing 2")
}

test "a label's third use is pointed out" {
  window = after("1 4 2 5 3 6 4 1 5 2 6 1 ")
  expect window.reports("Strand 1 is used 3 times, at crossings 1, 2, 3. Used only once: 3")
  expect window.screen.count("!1 ") == 3
}

test "an impossible entry is pointed out before its crossing is complete" {
  window = after("1 2 1 ")
  expect window.reports("Strand 1, from crossing 1 to 1, would shut in an odd number of ends.")
  expect window.screen.contains("?1   !1    2   !1")
}

test "a crossing that was read clockwise is pointed out, and r mends it" {
  var window = after("1 5 2 4 3 6 4 1 5 2 6 3 ")
  expect window.reports("can't be a flat drawing. ? Was crossing 1 read clockwise?")
  expect not window.reports("Finished")

  window.press("{home}r")
  expect window.reports("Finished") and not window.screen.contains("!")
}

test "no crossing is called the only cause while the rest use a label three times" {
  window = after("1 2 3 2 4 4 4 3 ")
  expect window.reports("Strand 4 is used 3 times") and window.reports("Strand 2, from crossing 1")
  expect not window.reports("The rest fit")
}

test "a finished diagram has results, which follow each change" {
  var window = after(trefoil)
  expect window.reports("Three-colorings: 9 (6 nontrivial) Bracket: A^7 - A^3 - A^-5")
  expect window.reports("Normalized: -A^16 + A^12 + A^4")

  window.press("u")
  expect window.reports("Three-colorings: 3 (0 nontrivial) Bracket: -A^-3 Normalized: 1")

  window.press("{home}{delete}")
  expect not window.reports("Results") and not window.reports("Finished")
}

test "matching entries are listed as possible matches, and not as proof" {
  expect after(trefoil).reports("Possible matches: 0 No entry")
  _ = after("{trefoil}sleft\r")
  _ = after("1 4 2 5 u3 6 4 1 u5 2 6 3 usright\r")
  _ = after("{kink}sunknot\r")
  expect after("10 40 20 50 30 60 40 10 50 20 60 30 ").reports(
    "Possible matches: 2 Not proof: different knots can match. • left • right (mirror image) Loops"
  )
}

test "o lists the notebook, and Enter opens an entry" {
  expect after("o\r{delete}").screen.contains("No knots have been saved yet.")
  var window = after("{trefoil}sb\rn1 1 sa\rno")
  expect window.screen.contains("1 crossing, not finished")
  expect window.screen.contains("3 crossings, 9 colorings")

  window.press("{down}\rz")
  expect window.app.form.crossings == entered(trefoil) and not window.app.has_unsaved_work()
}

test "an entry is removed after y, and is then no longer a match or saved" {
  var window = after("{kink}sa\ro{delete}n{escape}")
  expect in_notebook("a") is not none and window.reports("Possible matches: 1")
  window.press("o{delete}y{escape}")
  expect in_notebook("a") is none and window.reports("Possible matches: 0")
  expect window.app.has_unsaved_work()
}

test "? explains the keys, and the form takes none until it's closed" {
  var window = after("?1 ")
  expect window.screen.contains("reverse a crossing") and window.app.form.crossings.is_empty()
  window.press(escape)
  expect window.app.dialog is none
}

test "renumbering with long labels doesn't hide the results" {
  (a, b) = (202701070000001, 202701070000002)
  expect after("{a} {a} {b} {b} ").screen.contains("Bracket: -A^3")
}

test "in a short window, the entries are shown and Page Down skips nothing" {
  var window = Window((80, 10))
  window.press(trefoil)
  first_page = window.screen
  window.press(page_down)
  expect (first_page + window.screen).contains("Possible matches: 0")
  expect first_page.contains("5    2    6    3 1st+3rd")
}

test "any window shows the cursor's row, and pages through every word of the report" (
  columns: Columns,
  rows: Rows,
  digits: Digits,
) {
  base = Int(10).pow(digits - 1)
  var window = after(trefoil_above(base) + home, (columns, rows))
  expect window.screen.lines().any(line => words_on(line).first_items(2) == ["1", "{base + 1}"])

  var seen = Set<Text>(), previous = ""
  while window.screen != previous {
    seen.extend(words_on(window.screen))
    previous = window.screen
    window.press(page_down)
  }

  for line in window.app.findings.report {
    for word in line.text.words() { expect seen.has(word) }
  }
}

test "the report goes back to its top after an edit, and after an undo" {
  var window = after("{trefoil}{page_down}{home}r", (80, 12))
  expect window.report_begins("This can't be a flat drawing. ? Was crossing 1 read clockwise?")
  window.press("{page_down}z")
  expect window.report_begins("Finished: it can be drawn on a sphere.")
}

test "an entry that's opened has its report shown from the top" {
  window = after("{trefoil}sleft\rn{kink}skink\r{page_down}o{down}\r", (80, 12))
  expect window.report_begins("Finished: it can be drawn on a sphere.")
  expect window.screen.contains("Bracket: A^7 - A^3 - A^-5")
}

test "the report stays where it is until the label that's being typed is entered" {
  var window = after("{trefoil}{page_down}", (80, 12))
  paged = window.report_rows()
  expect window.report_begins("Possible matches")
  for keys in ["{home}{right}{down}?{escape}", "4"] { window.press(keys) }
  expect window.report_rows() == paged

  window.press(" ")
  expect window.report_begins("This can't be a flat drawing. ! Strand 4 is used 3 times")
}

test "the report stays where it is at a save, and when a long label moves it below the table" {
  var window = after("{trefoil}{page_down}", (80, 12))
  window.press(each("sleft\r", "123456789"))
  expect window.report_begins("Possible matches")
}

// What the report shows in a window that has never been scrolled.
fn top_of_report(window: Window, size: (Int, Int)) -> List<Text> {
  var unscrolled = Window { app: window.app, session: ui.Session.new(size) }
  unscrolled.press("")
  unscrolled.report_rows()
}

// A long label widens the table, and a long notice takes rows, so that the report wraps otherwise.
fn layout(window: Window) -> (Int?, Size) {
  (window.screen.find_bytes("╮"), window.report_rows().size)
}

// Each of these leaves no dialog open. A y with no question to answer does nothing.
const departures: List<Text> = ["ny", "o\ry", "o{down}\ry", "{pasted(trefoil)}y"]

const other_steps: List<Text> = [
  escape,
  "?{escape}",
  "o{escape}",
  "s{escape}",
  "s\x15a\ry",
  pasted("not a code"),
  click_first_row,
]

test "the report is at its top for each new diagram, and otherwise stays where it's paged to" (
  columns: Columns,
  rows: Rows,
  choices: List<u8>,
) {
  steps = editing_keys.map(key => "{key}") + departures + other_steps
  _ = after("{kink}sb\r")
  var window = after("{trefoil}sa\r", (columns, rows))
  for choice in choices.first_items(20) {
    keys = steps[choice % steps.size]
    window.press(page_down)
    before = copy window
    window.press(keys)
    if window.app.form.crossings != before.app.form.crossings or departures.has(keys) {
      expect window.report_rows() == top_of_report(window, (columns, rows))
    } else if window.app.findings == before.app.findings and layout(window) == layout(before) {
      expect window.report_rows() == before.report_rows()
    }
  }
}

test "the help explains pasting, searching and the code's numbering" {
  var window = after("?")
  for key in ["Paste ", "show the diagram's PD code", "/ in the list", "marks pastes"] {
    expect window.screen.contains(key)
  }

  var later_pages = ""
  for _ in 0..2 {
    window.press(page_down)
    later_pages.add(window.screen)
  }

  for topic in ["A PD code looks like", "Paste a table", "After /", "c renumbers", "clipboard"] {
    expect later_pages.contains(topic)
  }
}

test "the help says that Del removes an entry" {
  expect after("?").screen.contains("Del in the list  remove the entry")
}

test "the help explains the writhe and the Jones polynomial" {
  page = after("?{page_down}").screen
  expect page.contains("Writhe adds up") and page.contains("Jones is the Jones polynomial")
}
