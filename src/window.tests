// The program in a window with no terminal, for the tests that press keys.
import extra/term_ui as ui
import ./app { App }
import ./crossing { Crossing }
import ./samples { kink, trefoil }
import ./storage
import ./view

pub const path = "notebook.json"
pub const escape = "\x1b"
pub const shift_tab = "\x1b[Z"
pub const up = "\x1b[A"
pub const down = "\x1b[B"
pub const right = "\x1b[C"
pub const left = "\x1b[D"
pub const page_down = "\x1b[6~"
pub const page_up = "\x1b[5~"
pub const home = "\x1b[H"
pub const end = "\x1b[F"
pub const delete = "\x1b[3~"
pub const backspace = "\x7f"
pub const ctrl_h = "\x08"
pub const click_first_row = "\x1b[<0;8;3M\x1b[<0;8;3m"
pub const wheel_down = "\x1b[<65;8;3M"

pub const editing_keys = [
  "1",
  "2",
  "3",
  " ",
  " ",
  ",",
  "u",
  "r",
  "x",
  "z",
  up,
  down,
  left,
  home,
  end,
  delete,
  backspace,
]

pub fn pasted(text: Str) -> Text { "\x1b[200~{text}\x1b[201~" }

// The sizes of a window, and the lengths of a label.
pub type Columns = Int where 40 <= it <= 140
pub type Rows = Int where 10 <= it <= 40
pub type Digits = Int where 1 <= it <= 19

pub data Window { app: App, session: ui.Session, screen: Text = "", highlighted: Text = "" }

pub fn Window.new(size: (Int, Int)) -> Window {
  Window { app: App.new(path), session: ui.Session.new(size) }
}

pub fn Window.press(edit self, keys: Str) {
  @session.send_keys(keys)
  frame = @session.render((edit provider) => with ui.View = edit provider { view.show(edit @app) })
  @screen = frame.text()
  @highlighted = ui.highlighted_text(frame)
}

pub fn after(keys: Str, size: (Int, Int) = (80, 24)) -> Window {
  var window = Window(size)
  window.press(keys)
  window
}

pub fn with_two_knots() -> Window { after("{kink}skink\rn{trefoil}strefoil\rn") }

pub fn entered(keys: Str) -> List<Crossing> { after(keys).app.form.crossings }

pub fn in_notebook(name: Str) -> List<Crossing>? { storage.load(path).knots.get(name) }

// Returns whether the right-hand panel has this text, wherever its lines wrap.
pub fn Window.reports(self, text: Str) -> Bool {
  rows = @screen.lines().filter_map(line => line.cut_text("││").1)
  rows.join(" ").replace("│", " ").replace("┃", " ").words().list().join(" ").contains(text)
}

// Returns the rows inside the table's panel, which begin with its heading and end with any picture.
pub fn Window.table_rows(self) -> List<Text> {
  lines = @screen.lines()
  bottom = lines.find_where(line => line.starts_with("╰")) else panic("the table has no border")
  lines[1..bottom].map(line => line.cut_text("││").0.trim_prefix("│"))
}

// Returns the row's number and its four entries, with their marks, if the row is in view.
pub fn Window.marked_row(self, number: Int) -> Text? {
  rows = @table_rows().map(row => words_on(row).first_items(5).join(" "))
  rows.first_where(row => row.trim_prefix("?").starts_with("{number} "))
}

// Returns the rows of the report that are in view, beside the table or below it. No dialog may be
// open.
pub fn Window.report_rows(self) -> List<Text> {
  lines = @screen.lines()
  top = lines.find_last_where(line => line.contains("╭")) else panic("there's no report")
  bottom = lines.find_last_where(line => line.starts_with("╰")) else panic("it has no border")
  lines[top + 1..bottom].map(line => words_on(line.cut_text("││").1 else line).join(" "))
}

// Returns the title of the report's panel. No dialog may be open.
pub fn Window.title(self) -> Text {
  border = @screen.lines().last_where(line => line.contains("╭ ")) else panic("there's no report")
  title = border.split_text("╭ ").last() else panic("it has no title")
  title.replace("─", "").trim_suffix(" ╮")
}

// Returns whether this is the first text that the report shows, wherever its lines wrap.
pub fn Window.report_begins(self, text: Str) -> Bool {
  words_on(@report_rows().join(" ")).join(" ").starts_with(text)
}

// Returns whether the rows below the panels have this text, wherever its lines wrap.
pub fn Window.tells(self, text: Str) -> Bool {
  footer = @screen.lines().reversed().split_where(line => line.contains("╰"))[0].reversed()
  words_on(footer.join(" ")).join(" ").contains(text)
}

pub fn Window.last_line(self) -> Str { @screen.lines().last() else panic("the screen is empty") }

pub fn words_on(screen: Str) -> List<Text> {
  screen.replace("│", " ").replace("┃", " ").words().map(word => "{word}")
}

// Returns the names that the notebook's list shows.
pub fn Window.listed(self) -> List<Text> {
  rows = @dialog_rows("Notebook") else panic("the list isn't open")
  rows.filter(row => row.contains(" crossing")).map(row => "{row.trim().cut_text("  ").0}")
}

// Returns the name that's seen selected in the notebook's list.
pub fn Window.selected(self) -> Text? {
  @listed().first_where(name => @highlighted.lines().any(row => row.trim().starts_with("{name}  ")))
}

// Returns whether the yes-or-no question has this text, wherever its lines wrap.
pub fn Window.asks(self, text: Str) -> Bool {
  rows = @dialog_rows("Are you sure?") else return false
  rows.join(" ").words().list().join(" ").contains(text)
}

// Returns the rows inside the dialog that has this title.
pub fn Window.dialog_rows(self, title: Str) -> List<Text>? {
  (above, some(below)) = @screen.cut_text("╭ {title}") else return none
  border = (above.cut_last('\n').1 else above).char_count()
  var rows = List<Text>()
  for line in below.lines()[1..] {
    cells = line.char_list()
    if cells[border] != '│' { break }
    var row = ""
    for cell in cells[border + 1..] {
      if cell is '│' | '┃' { break }
      row.push_char(cell)
    }

    rows.push(row)
  }

  rows
}
