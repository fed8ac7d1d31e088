// Types into the built program, PROGRAM, on a terminal of its own, and checks what it draws.
import exec
import net
import random
import settings
import tasks
import extra/tui

// Plays the program's output on `screen`, which is a terminal emulator, until that shows `text`.
fn wait_for(terminal: net.Conn, edit screen: tui.Pane, text: Str) {
  while not screen.frame(0).text().contains(text) {
    output = tasks.limit_waits(10s, () => terminal.next()) catch _ { none }
    _ = screen.push(output else panic("it didn't show {text}, but {screen.frame(0).text()}"))
  }
}

// Runs the program, types each group of keys and waits for the text that goes with it, and quits.
fn session(steps: [(Text, Text)], step_limit: Duration? = none) {
  program = settings.program("PROGRAM") else panic("PROGRAM isn't set")
  options = exec.Start {
    input: :terminal,
    output: :terminal,
    rows: 24,
    columns: 80,
    input_permit: exec.any_input(),
  }

  :started(child) = exec.start(program, options) else panic("it didn't start")
  terminal = Exec.stream(child, :input) else panic("it has no terminal")
  var screen = tui.Pane.new(80, 24, 0)
  wait_for(terminal, edit screen, "Crossings")
  for (keys, expected) in steps {
    started = Clock.monotonic()
    terminal.add(keys.bytes)
    wait_for(terminal, edit screen, expected)
    taken = Clock.monotonic() - started
    if step_limit is some(limit) and taken >= limit { panic("it took {taken} to show {expected}") }
  }

  terminal.add("q".bytes)

  // Read to the end, since it can't end while the terminal's buffer is full.
  while tasks.limit_waits(10s, () => terminal.next()) is not none {}
  if not exec.wait_for_end(child) is :exited(0) { panic("it didn't end cleanly") }
}

// Returns the keys that enter two strings which twist around each other this many times. A script
// can't import the one in src/samples.tests.
fn twisted_pair(count: Int) -> Text {
  var keys = ""
  for index in 0..count {
    next = (index + 1) % count
    keys.add("{2 * index} {2 * index + 1} {2 * next + 1} {2 * next} ")
  }

  keys
}

// Returns the code of a closed braid of 5 strings and 12 crossings, which is a knot. Each bit of
// `switches` says which strand passes underneath at one of them.
fn braid_knot(switches: Int) -> Text {
  var top: List<Int> = [0, 1, 2, 3, 4], rows = List<List<Int>>()
  for index in 0..12 {
    (lane, left, right) = (index % 4, 5 + 2 * index, 6 + 2 * index)
    row: List<Int> = [top[lane], top[lane + 1], right, left]
    turn = (switches >> index) & 1
    rows.push(row[turn..] + row[..turn])
    (top[lane], top[lane + 1]) = (left, right)
  }

  "{rows.map(row => row.map(label => top.find(label) else label))}"
}

fn pasted(text: Str) -> Text { "\x1b[200~{text}\x1b[201~" }

type Slip = swapped_labels | read_clockwise | wrong_label | all_jumbled

// Returns the code of a twist whose rows are in a random order, with a slip in one of them or all.
fn miscopied_twist(count: Int, slip: Slip, edit rng: random.Rng) -> Text {
  var rows = twisted_pair(count).words().map(label => "{label}").chunks(4).map(row => copy row)
  rng.shuffle(edit rows)
  at = rng.below(count)
  match slip {
    :swapped_labels => rows[at].swap(0, 1)
    :read_clockwise => rows[at].swap(1, 3)
    :wrong_label => rows[at][0] = rows[at][2]
    :all_jumbled => for edit row in rows { rng.shuffle(edit row) }
  }

  rows.map(row => row.join(" ")).join(" ")
}

// Pasting a diagram that has a slip, and editing it, each have five seconds.
fn paste_and_edit(code: Str) {
  verdict = "This can't be a flat"  // The line wraps here beside labels of six digits.
  session(
    [(pasted(code), verdict), ("\x1b[Hu", "2nd+4th"), ("", verdict), ("ny", "Number the strands")],
    step_limit: 5s,
  )
}

fn main() {
  session([
    ("1 4 2 5 3 6 4 1 5 2 6 3 ", "Bracket: A^7 - A^3 - A^-5"),
    ("", "Jones: -t^-4 + t^-3 + t^-1"),
    ("strefoil\r", "Saved as trefoil."),
    ("n1,1, 2,2,", "Bracket: -A^3"),
    ("skink, with commas\r", "Saved as kink, with commas."),
  ])

  // The notebook outlasts the program. The others are the largest diagram that has results, and one
  // that's larger than anybody would draw.
  session([
    (twisted_pair(3), "• trefoil"),
    ("ny{twisted_pair(24)}", "Bracket: -A^70 + A^66"),
    ("", "No writhe or Jones polynomial"),
    ("ny{twisted_pair(23)}", "Writhe: -23"),
    ("ny{twisted_pair(300)}", "only computed for up to 24"),
    ("slong\r", "Saved as long."),
  ])

  // The first paste is longer than the 16 MiB at which term_ui would split it.
  session([
    (pasted("1 4 2 5{" ".repeat(17 << 20)}3 6 4 1 5 2 6 3"), "Bracket: A^7 - A^3 - A^-5"),
    ("c", "PD[X[1,4,2,5], X[3,6,4,1], X[5,2,6,3]]"),
    ("\x1b", "New knot (not saved)"),
    ("{pasted(twisted_pair(10_000))}y", "Loops: 2 closed"),
    ("c", "PD code, rows 1 to 22 of"),
    ("\x1b[F", "]]"),
    ("\x1b", "New knot (not saved)"),
    ("ny", "Number the strands"),
  ])

  paste_and_edit("1 0" + twisted_pair(10_001).trim_prefix("0 1"))
  var rng = random.new(1)
  for count in [1000, 10_001] {
    for slip in Slip.all { paste_and_edit(miscopied_twist(count, slip, edit rng)) }
  }

  // This has about as many ! marks as crossings.
  paste_and_edit(miscopied_twist(50_001, :all_jumbled, edit rng))

  knots = List.filled_by(3000, index => "12_{index}: {braid_knot(index)}").join("\r")
  started = Clock.monotonic()
  session([
    ("o{pasted(knots)}", "table of 3,000 knots"),
    ("y", "Added: 3000. Already there: 0. Taken: 0."),
    ("/_2999", "12_2999"),
    ("\r\x1b[3~y", "Removed 12_2999."),
    ("/_2998", "12_2998"),
    ("\r\r", "• 12_"),
  ])
  if Clock.monotonic() - started >= 5s { panic("adding 3,000 knots took five seconds") }
}
