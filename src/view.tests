// A Session runs the view with no terminal.
import ./crossing { Crossing }

const up = "\x1b[A"
const down = "\x1b[B"
const left = "\x1b[D"
const home = "\x1b[H"
const end = "\x1b[F"
const delete = "\x1b[3~"
const backspace = "\x7f"

type Window { app: App, session: ui.Session, screen: Text = "" }

fn Window.press(edit self, keys: Str) {
  @session.send_keys(keys)
  frame = @session.render((edit provider) => with ui.View = edit provider { show(edit @app) })
  @screen = frame.text()
}

fn after(keys: Str) -> Window {
  var window = Window { app: App.new(), session: ui.Session.new((80, 24)) }
  window.press(keys)
  window
}

fn entered(keys: Str) -> List<Crossing> { after(keys).app.form.crossings }

test "labels fill the rows, with or without a stop at the last column" {
  rows = [Crossing { strands: [1, 4, 2, 5] }, Crossing { strands: [3, 16, none, none] }]
  expect entered(each("1 4 2 5 3 16 ", "1\r4\r2\r5\r\r3\t16\t")) == rows
}

test "u notes that the other two strands pass underneath" {
  expect entered(each("1 4 2 5 u", "1 4 2 5u", "u1 4 2 5 "))
    == [Crossing { strands: [1, 4, 2, 5], under: :second_and_fourth }]
  expect after("1 4 2 5 ").screen.contains("5 ───────── 4")
  expect after("1 4 2 5 u").screen.contains("5 ─── │ ─── 4")
}

test "a label isn't entered until the cursor leaves it" {
  expect entered("12").is_empty() and after("12").screen.contains("12_")
  expect entered("12" + each(" ", left, up, down, end))[0].strands[0] == 12
}

test "typing replaces an entry, and Backspace and Delete take one back" {
  expect entered("1 4 2 5 {home}79{backspace}8 ")[0].strands == [78, 4, 2, 5]
  expect entered("1 4 2 5 {backspace}{backspace}")[0].strands == [1, 4, 2, none]
  expect entered("1 4 2 5 {home}{delete}")[0].strands == [none, 4, 2, 5]
}

test "a row that was begun by mistake goes away when it's cleared" {
  expect entered("1 1 2 2 3 {left}{delete}").size == 1
}

test "a label that's too large is refused" {
  expect after("9223372036854775808").screen.contains("too large")
  expect entered("9223372036854775807 ")[0].strands[0] == Int.max_value()
}

test "loops and regions are traced as the crossings come" {
  var window = after("1 4 2 5 3 6 4 1 ")
  expect window.screen.contains("Loops: 0 closed, 2 open")
  expect window.screen.contains("… 2 → 1 → 6 …")
  expect window.screen.contains("Regions: 1 closed, 1 open")
  expect window.screen.contains("loose ends 3 6 2 5")

  window.press("5 2 6 3 ")
  expect window.screen.contains("1 → 2 → 3 → 4 → 5 → 6 → 1")
  expect window.screen.contains("Regions: 5 closed, 0 open")
}

test "Page Down reaches the end of a long report" {
  kinks = List.filled_by(30, index => "{2 * index} {2 * index} {2 * index + 1} {2 * index + 1} ")
  var window = after(kinks.join(""))
  expect not window.screen.contains("30 separate pieces")
  window.press("\x1b[6~".repeat(10))
  expect window.screen.contains("30 separate pieces")
}
