// Finding and reading the help.
import system { FakeDisk }
import ./window { Columns, Rows, after, page_down, words_on }

with Fs, Disk, FileInfo, FileControl = FakeDisk.new()

// Returns the words of the help, in order, as they're read by paging to its end.
fn words_of_help(size: (Int, Int)) -> List<Text> {
  var window = after("?", size), read = List<Text>(), previous = ""
  while window.screen != previous {
    page = window.dialog_rows("Help") else panic("the help isn't open")
    var repeated = min(page.size, read.size)
    while read.last_items(repeated) != page[..repeated] { repeated -= 1 }
    read.extend(page[repeated..])
    previous = window.screen
    window.press(page_down)
  }

  words_on(read.join(" ").replace("─", ""))
}

test "the line of keys names the help at every width" {
  for columns in 40..=80 {
    expect after("", (columns, 10)).last_line().contains("? help")
  }
}

test "the smallest window's help has the same words as a wide one's" {
  words = words_of_help((40, 10))
  expect words.join(" ").contains("save, open the notebook, start a new knot")
  expect words == words_of_help((80, 24))
}

// A line may break after a hyphen, so this leaves the spaces out.
test "any window shows all of the help, in order" (columns: Columns, rows: Rows) {
  written = keys.map(((key, meaning)) => "{key} {meaning}") + explanations + ["Esc close"]
  expect words_of_help((columns, rows)).join("") == words_on(written.join(" ")).join("")
}

test "the line of keys has as many whole keys as fit" {
  first = "0-9 label  Space next  u under"
  expect after("", (40, 10)).last_line() == "{first}  ? help"
  expect after("", (76, 10)).last_line() == "{first}  z undo  s save  o open  n new  ? help"
  expect after("", (77, 10)).last_line() == "{first}  z undo  s save  o open  n new  ? help  q quit"
}
