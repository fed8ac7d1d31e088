// What the report says. report_paging.tests has which part of it is in view.
import random
import system { FakeDisk }
import ./samples {
  SketchSize, keys_for, kink, relabeled, separate_kinks, sketch, trefoil, twisted_pair,
}
import ./window { Window, after, delete, down, end, home, page_down, pasted, up }

with Fs, Disk, FileInfo, FileControl = FakeDisk.new()

test "loops and regions are traced as the crossings come" {
  var window = after("1 4 2 5 3 6 4 1 ")
  expect window.screen.contains("Loops: 0 closed, 2 open")
  expect window.screen.contains("… 2 → 1 → 6 …")
  expect window.screen.contains("Regions: 1 closed, 1 open")
  expect window.screen.contains("loose ends 3 6 2 5")

  window.press("5 2 6 3 ")
  expect window.screen.contains("1 → 2 → 3 → 4 → 5 → 6 → 1")
  expect window.screen.contains("Regions: 5 closed, 0 open")
}

test "it says what's missing from an unfinished diagram" {
  window = after("1 4 2 5 3 6 4 ")
  expect window.reports("flat so far. Used only once: 1 2 3 5 6 Still blank at crossing 2")
}

test "a label's third use is pointed out" {
  window = after("1 4 2 5 3 6 4 1 5 2 6 1 ")
  expect window.reports("Strand 1 is used 3 times, at crossings 1, 2, 3. Used only once: 3")
  expect window.screen.count("!1 ") == 3
}

test "an impossible entry is pointed out before its crossing is complete" {
  window = after("1 2 1 ")
  expect window.reports("Strand 1, from crossing 1 to 1, would shut in an odd number of ends.")
  expect window.screen.contains("?1   !1    2   !1")
}

test "a crossing that was read clockwise is pointed out, and r mends it" {
  var window = after("1 5 2 4 3 6 4 1 5 2 6 3 ")
  expect window.reports("can't be a flat drawing. ? Was crossing 1 read clockwise?")
  expect not window.reports("Finished")

  window.press("{home}r")
  expect window.reports("Finished") and not window.screen.contains("!")
}

test "each crossing that fits reversed has a ?, and the hint comes before the mistakes and blanks" {
  window = after("1  2 3 1  2 3 ")
  expect window.marked_row(1) == "?1 1 · 2 !3" and window.marked_row(2) == "?2 1 · 2 !3"
  expect window.reports(
    "? Was crossing 1 or 2 read clockwise? It fits reversed (r). "
      + "! Strand 3, from crossing 1 to 2, would have to cross another. "
      + "Still blank at crossing 1, 2"
  )
}

test "no crossing is called the only cause while the rest use a label three times" {
  window = after("1 2 3 2 4 4 4 3 ")
  expect window.reports("Strand 4 is used 3 times") and window.reports("Strand 2, from crossing 1")
  expect not window.reports("The rest fit")
}

test "a finished diagram has results, which follow each change" {
  var window = after(trefoil)
  expect window.reports("Three-colorings: 9 (6 nontrivial) Bracket: A^7 - A^3 - A^-5")
  expect window.reports("Normalized: -A^16 + A^12 + A^4")

  window.press("u")
  expect window.reports("Three-colorings: 3 (0 nontrivial) Bracket: -A^-3 Normalized: 1")

  window.press("{home}{delete}")
  expect not window.reports("Results") and not window.reports("Finished")
}

test "renumbering with long labels doesn't hide the results" {
  (a, b) = (202701070000001, 202701070000002)
  expect after("{a} {a} {b} {b} ").screen.contains("Bracket: -A^3")
}

test "matching entries are listed as possible matches, and not as proof" {
  expect after(trefoil).reports("Possible matches: 0 No entry")
  _ = after("{trefoil}sleft\r")
  _ = after("1 4 2 5 u3 6 4 1 u5 2 6 3 usright\r")
  _ = after("{kink}sunknot\r")
  expect after("10 40 20 50 30 60 40 10 50 20 60 30 ").reports(
    "Possible matches: 2 Not proof: different knots can match. • left • right (mirror image) Loops"
  )
}

// Returns whether these two lines come between the normalized bracket and the matches.
fn Window.gives(self, writhe: Str, polynomial: Str) -> Bool {
  texts = @app.findings.report.map(line => line.text)
  at = texts.find_where(text => text.starts_with("Normalized: ")) else return false
  texts[at + 1..at + 3] == ["Writhe: {writhe}", "Jones: {polynomial}"]
    and @reports("Writhe: {writhe} Jones: {polynomial} Possible matches")
}

fn Window.gives_neither(self) -> Bool {
  not @app.findings.report.any(line => line.text.contains("Writhe") or line.text.contains("Jones:"))
}

test "the trefoil's writhe and Jones polynomial follow each switch of a crossing" {
  var window = after(trefoil)
  expect window.reports("Normalized: -A^16 + A^12 + A^4 Writhe: -3 Jones: -t^-4 + t^-3 + t^-1")
  window.press("{home}u")
  expect window.gives("-1", "1")
  window.press("{down}u{down}u")
  expect window.gives("3", "t + t^3 - t^4")
}

test "a link and its mirror image can show the same Jones polynomial, as README.md warns" {
  var window = after("4 1 3 2 3 1 4 2u ")
  expect window.gives("2", "-t^(1/2) - t^(5/2)")
  window.press("{home}u{down}u")
  expect window.gives("2", "-t^(1/2) - t^(5/2)")
}

const five_two = "X[1,4,2,5] X[3,8,4,9] X[5,10,6,1] X[9,6,10,7] X[7,2,8,3]"

test "pasted knots and links have the Jones polynomials of the tables" {
  (code, writhe, polynomial) = each(
    ("1 4 2 5 3 8 4 1 5 2 6 3 7 7 8 6", "-2", "-t^-4 + t^-3 + t^-1"),
    ("[[4,2,5,1],[8,6,1,5],[6,3,7,4],[2,7,3,8]]", "0", "t^-2 - t^-1 + 1 - t + t^2"),
    (five_two, "-5", "-t^-6 + t^-5 - t^-4 + 2t^-3 - t^-2 + t^-1"),
    (
      "PD[X[6,1,7,2], X[10,7,5,8], X[4,5,1,6], X[2,10,3,9], X[8,4,9,3]]",
      "-1",
      "t^(-7/2) - 2t^(-5/2) + t^(-3/2) - 2t^(-1/2) + t^(1/2) - t^(3/2)",
    ),
    ("X[4,1,3,2], X[2,3,1,4]", "-2", "-t^(-5/2) - t^(-1/2)"),
  )
  expect after(pasted(code)).gives(writhe, polynomial)
}

test "all of both lines can be read in the smallest window" {
  var window = after(pasted(five_two), (40, 10)), seen = List<Text>()
  for _ in 0..8 {
    seen.extend(window.report_rows())
    window.press(page_down)
  }

  expect seen.join(" ").contains("Writhe: -5 Jones: -t^-6 + t^-5 - t^-4 + 2t^-3 - t^-2 + t^-1 ")
}

test "neither is shown while the diagram is unfinished, or once it's too large" {
  var window = after(kink)
  expect window.gives("1", "1")
  window.press("3 3 ")
  expect window.gives_neither() and window.reports("Not finished")
  window.press("4 4 ")
  expect window.gives("2", "-t^(-1/2) - t^(1/2)")

  window.press(keys_for(separate_kinks(23, first_label: 5)))
  expect window.gives_neither() and window.reports("only computed for up to 24 crossings")
}

test "the report says why a link has neither, and still has its other results" {
  window = after(each("6 1 7 2 8 3 5 4 2 5 3 6 4 7 1 8 ", "6 1 7 4 8 3 5 2 4 5 3 6 2 7 1 8 "))
  expect window.gives_neither() and window.reports("Bracket: -A^6 - A^-2 + A^-6 - A^-10")
  expect window.reports(
    "No writhe or Jones polynomial is given, since they'd depend on the directions of these "
      + "linked loops, which renumbering the strands can change. Possible matches"
  )
}

// The report's lines before the loops, which are the first to name any labels.
fn verdict_on(crossings: [Crossing]) -> List<Line> {
  all = lines(crossings, mistakes.find(crossings), [])
  copy all.split_where(line => line.text.starts_with("Loops: "))[0]
}

test "renumbering changes no word of the results" (size: SketchSize, seed: u64) {
  original = sketch(each(size, 1 + size % 6), seed)
  var numbers: List<Int> = List.filled_by(4 * original.size, label => label), rng = random.new(seed)
  rng.shuffle(edit numbers)
  expect verdict_on(relabeled(original, label => numbers[label])) == verdict_on(original)
}

const no_hints = "The ? hints are left out above 1,000 crossings."

fn with_swapped_twist(count: Size) -> Window {
  after(pasted("1 0" + twisted_pair(count).trim_prefix("0 1")), (120, 24))
}

test "a swap in a small twist gives every crossing a ?" {
  window = with_swapped_twist(11)
  expect window.marked_row(1) == "?1 !1 !0 3 2" and window.marked_row(11) == "?11 20 21 !1 !0"
  for number in 1..=11 { expect window.marked_row(number)?.starts_with("?") == true }
  expect not window.reports(no_hints)
}

test "a swap in a huge twist has the same verdict and ! marks, and no ?" {
  var window = with_swapped_twist(10_001)
  for keys in ["", "{home}u{end}"] {
    window.press(keys)
    expect window.reports("This can't be a flat drawing. {no_hints} ! Strand")
    expect window.marked_row(10_001) == "10001 20000 20001 !1 !0"
    window.press(home)
    expect window.marked_row(1) == "1 !1 !0 3 2"
  }
}

test "hints are given up to 1,000 crossings, and only missed where a strand can't be drawn" {
  kinks = keys_for(separate_kinks(1000, first_label: 10))
  var window = after(pasted(kinks), (120, 24))
  window.press(kink)
  expect window.reports("Finished") and not window.reports(no_hints)
  window.press("{end}{up}1 1 1 2 ")
  expect window.reports("Strand 1 is used 3 times") and not window.reports(no_hints)
  window.press("{end}{up}1 2 1 2 ")
  expect window.reports(no_hints) and window.app.findings.mistakes.likely_crossings().is_empty()
  window.press("{home}x")
  expect window.reports("? The rest fit without crossing 1000.") and not window.reports(no_hints)
}
