// Two windows share a notebook, and take turns at random keys. After each key, the file, the form
// and the screen have to agree with a plain model of the rules in NOTES.md.
import random
import system { FakeDisk }
import ./results
import ./samples { diagram }
import ./window { Window, backspace, delete, down, escape, home, pasted, path, up }

with Fs, Disk, FileInfo, FileControl = FakeDisk.new()

data Page { name: Text, crossings: List<Crossing> }
type Book = Map<Text, List<Crossing>>

type Question =
  | name(Text)
  | replace(Page)
  | choose(Shortlist)
  | add(Book, Shortlist)
  | remove(Page, Shortlist)
  | discard(then_open: Page?, then_quit: Bool)
  | paste_over(List<Crossing>)
  | code

data Shortlist { row: Int = 0, search: Text = "", is_typing: Bool = false }

// What the keys that are pastes mean. The tables disagree about the name a.
const code_paste = pasted("[1,2,2,1]")
const table_pastes: List<Text> = [pasted("a: 1 1 2 2\rY: 1 2 2 1"), pasted("a\t1 2 2 1")]

fn table_in(key: Str) -> Book? {
  (kink, other_kink) = (diagram("1 1 2 2"), diagram("1 2 2 1"))
  var book: Book = Map()
  is_first = (try table_pastes.find_where(paste => paste == key)) == 0
  book["a"] = if is_first { kink } else { other_kink }
  if is_first { book["Y"] = other_kink }
  book
}

// The notebook's file, whether the disk has room to change it, and whether it can be read just now.
data Shelf { book: Book = Map(), is_full: Bool = false, is_damaged: Bool = false }

data Model {
  // The notebook, as this window last read it.
  seen: Book,
  form: Form = Form.new(),
  earlier: List<Form> = [],
  origin: Page? = none,
  question: Question? = none,
  has_quit: Bool = false,
  last_key: Text = "",
}

fn Model.is_unsaved(self) -> Bool {
  is_kept = @origin is some(page) and @seen.get(page.name) == @form.crossings
  @form.typed is not none or not (is_kept or @form.crossings.is_empty())
}

fn Model.press(edit self, edit shelf: Shelf, key: Str) {
  previous = replace(edit @last_key, key)
  question = @question else return @press_in_form(shelf, key, previous)
  if question is :choose(list) and list.is_typing { return @search(list, key) }
  is_answer =
    key == escape or (question is not (:name(_) | :choose(_) | :code) and key is "y" | "n")
  if is_answer { @question = none }
  match (question, key) {
    (:name(name), "\r") => if not name.is_empty() {
      @save(edit shelf, name, if @origin?.name == name { @origin?.crossings } else { none })
    }
    (:name(_), "\x15") => @question = :name("")
    (:name(name), "a" | "y") => @question = :name(name + key)
    (:replace(page), "y") => @save(edit shelf, page.name, page.crossings)
    (:choose(list), _) if not is_answer => @choose(shelf, list, key)
    (:add(book, list), _) if is_answer => {
      @question = :choose(list)
      if key == "y" { @add(edit shelf, book) }
      @keep_row_in_list()
    }
    (:paste_over(crossings), "y") => self = Model { seen: @seen, form: Form.new(crossings) }
    (:remove(page, list), _) if is_answer => {
      if key == "y" { @remove(edit shelf, page) }
      row = @names(list.search).find(page.name) else list.row
      @question = :choose(Shortlist { ..list, row })
      @keep_row_in_list()
    }
    (:discard(page, quits), "y") => @leave(page, quits)
    else => {}
  }
}

fn Model.press_in_form(edit self, shelf: Shelf, key: Str, previous: Str) {
  var before = copy @form
  before.discard_typed()
  match key {
    "z" if @form.typed is not none => return @form.discard_typed()
    "z" => return if @earlier.pop() is some(form) { @form = form }
    "n" | "q" => return @ask_to_leave(shelf, none, key == "q")
    _ if key == code_paste => return @paste(shelf, diagram("1 2 2 1"))
    "c" => {
      var whole = copy @form
      whole.enter_typed()
      if results.of(whole.crossings) is not :unfinished { @question = :code }
    }
    "s" | "o" => @form.enter_typed()
    "," => if @form.typed is not none { @form.next() }
    " " if previous == "," => {}
    " " | "\r" => @form.next()
    "u" => @form.switch_under()
    "r" => @form.reverse_crossing()
    "x" => @form.remove_crossing()
    _ if key == up => @form.move_to(@form.row - 1, @form.column)
    _ if key == home => @form.move_to(0, 0)
    _ if key == delete => @form.clear_entry()
    _ if key.to_int() is some(digit) => @form.type_digit(digit)
    else => {}
  }

  if @form.crossings != before.crossings { @earlier.push(before) }
  if key == "s" and not @form.crossings.is_empty() { @question = :name(@origin?.name else "") }
  if key == "o" and not shelf.is_damaged {
    (@seen, @question) = (shelf.book, :choose(Shortlist {}))
  }
}

fn Model.save(edit self, edit shelf: Shelf, name: Str, agreed: List<Crossing>?) {
  @question = none
  if shelf.is_damaged { return }
  found = shelf.book.get(name)
  if found is some(theirs) and theirs != agreed and theirs != @form.crossings {
    @question = :replace(Page { name, crossings: theirs })
  } else if shelf.is_full and found != @form.crossings {
    return
  } else {
    shelf.book[name] = @form.crossings
    @origin = Page { name, crossings: @form.crossings }
  }

  @seen = shelf.book
}

fn Model.add(edit self, edit shelf: Shelf, book: Book) {
  fresh = book.keys().filter(name => not shelf.book.has(name))
  if shelf.is_damaged or (shelf.is_full and not fresh.is_empty()) { return }
  for name in fresh { shelf.book[name] = book[name] }
  @seen = shelf.book
}

fn Model.remove(edit self, edit shelf: Shelf, page: Page) {
  if shelf.is_damaged { return }
  is_changed = shelf.book.get(page.name) is some(found) and found != page.crossings
  if not is_changed and shelf.is_full and shelf.book.has(page.name) { return }
  if not is_changed { _ = shelf.book.swap_remove(page.name) }
  @seen = shelf.book
}

fn Model.names(self, search: Str) -> List<Text> {
  @seen.keys().sorted().filter(name => name.lower_ascii().contains(search.lower_ascii()))
}

fn Model.keep_row_in_list(edit self) {
  some(:choose(list)) = @question else return
  last = max(@names(list.search).size - 1, 0)
  @question = :choose(Shortlist { ..list, row: min(list.row, last) })
}

// Returns the whole list, with the same name selected.
fn Model.unshortened(self, list: Shortlist) -> Shortlist {
  name = @names(list.search).get(list.row) else return Shortlist {}
  Shortlist { row: @names("").find(name) else panic("it's in the whole list") }
}

fn Model.search(edit self, list: Shortlist, key: Str) {
  @question = :choose(match key {
    "\r" => Shortlist { ..list, is_typing: false }
    _ if key == escape => @unshortened(list)
    _ if key == down => Shortlist { ..list, row: list.row + 1 }
    else => Shortlist { search: list.search + key, is_typing: true }
  })

  @keep_row_in_list()
}

fn Model.choose(edit self, shelf: Shelf, list: Shortlist, key: Str) {
  if key == "/" {
    @question = :choose(Shortlist { ..@unshortened(list), is_typing: true })
  }

  if table_in(key) is some(book) { @question = :add(book, list) }
  if key == down { @question = :choose(Shortlist { ..list, row: list.row + 1 }) }
  @keep_row_in_list()
  name = @names(list.search).get(list.row) else return
  page = Page { name, crossings: @seen[name] }
  if key == delete or key == backspace { @question = :remove(page, list) }
  if key == "\r" { @ask_to_leave(shelf, page, false) }
}

fn Model.is_at_risk(edit self, shelf: Shelf) -> Bool {
  seems_saved = not @is_unsaved() and not @form.crossings.is_empty()
  if seems_saved and not shelf.is_damaged { @seen = shelf.book }
  @is_unsaved() or (seems_saved and shelf.is_damaged)
}

fn Model.ask_to_leave(edit self, shelf: Shelf, page: Page?, quits: Bool) {
  if @is_at_risk(shelf) { @question = :discard(page, quits) } else { @leave(page, quits) }
}

fn Model.paste(edit self, shelf: Shelf, crossings: List<Crossing>) {
  if @is_at_risk(shelf) {
    @question = :paste_over(crossings)
  } else {
    self = Model { seen: @seen, form: Form.new(crossings) }
  }
}

fn Model.leave(edit self, page: Page?, quits: Bool) {
  self = Model {
    seen: @seen,
    form: Form.new(page?.crossings else []),
    origin: page,
    has_quit: quits,
  }
}

// What the screen should say about matches, with each entry's results worked out afresh.
fn Model.matches(self) -> List<Text>? {
  :known(mine) = results.of(@form.crossings) else return none
  @seen.keys().sorted().filter_map(name => {
    :known(theirs) = results.of(@seen[name]) else return none
    if (mine.loops, mine.colorings) != (theirs.loops, theirs.colorings) { return none }
    if mine.normalized == theirs.normalized { return "• {name}" }
    if mine.normalized.mirrored() == theirs.normalized { "• {name} (mirror image)" } else { none }
  })
}

fn check(window: Window, model: Model, shelf: Shelf) {
  expect Map.of(storage.load(path).knots.entry_list(), page => ("{page.key}", page.value))
    == shelf.book
  expect window.session.has_quit() == model.has_quit
  if model.has_quit { return }

  expect window.app.form == model.form
  expect window.screen.contains("(not saved)") == (model.is_unsaved() and model.question != :code)
  expect match model.question {
    some(:name(_)) => window.screen.contains("Save in the notebook as")
    some(:replace(page)) => window.asks("diagram named {page.name}.")
    some(:choose(list)) => {
      names = model.names(list.search)
      window.screen.contains(if list.is_typing { "Enter keep" } else { "Enter open" })
        and window.listed() == names
        and window.selected() == names.get(list.row)
    }
    some(:add(book, _)) => window.asks("Add this table of {book.size} knot")
    some(:code) => window.screen.contains("PD[X[")
    some(:remove(page, _)) => window.asks("Remove {page.name} from")
    some(:discard(_, _) | :paste_over(_)) => window.asks("Discard it?")
    none => window.screen.contains("Crossings")
  }

  expect (window.app.dialog is none) == (model.question is none)
  if model.question is not none { return }
  listed = model.matches() else {
    expect not window.reports("matches")
    return
  }

  caution = "Not proof: different knots can match."
  said = if listed.is_empty() { "No entry" } else { "{caution} {listed.join(" ")} Loops" }
  expect window.reports("Possible matches: {listed.size} {said}")
}

// Three unknots, the two trefoils and a draft, so that entries often match and often differ.
const knots = [
  "1 1 2 2 ",
  "1 2 2 1",
  "1 4 2 5 3 6 4 1 5 2 6 3 ",
  "4 2 5 1 6 4 1 3 2 6 3 5 ",
  "1 2 ",
  "1,1, 2 ,2,",
]

// Mostly keys that mean something just now, and some that are meant for another screen.
fn next_keys(model: Model, edit rng: random.Rng) -> List<Text> {
  if model.question is none and model.form == Form.new() and rng.below(4) > 0 {
    return knots[rng.below(knots.size)].chars.map(char => "{char}")
  }

  keys: List<Text> = match model.question {
    none if rng.below(3) == 0 => [
      "1",
      " ",
      ",",
      "u",
      "u",
      "r",
      "x",
      "z",
      "z",
      "y",
      up,
      home,
      delete,
    ]
    none => [
      "s",
      "s",
      "s",
      "s",
      "o",
      "o",
      "o",
      "n",
      "n",
      "z",
      "q",
      "c",
      code_paste,
      table_pastes[0],
    ]
    some(:name("")) => ["a", "a", "y", "y", "\r", escape]
    some(:name(_)) => ["\r", "\r", "\r", "\r", "\r", "\x15", "\x15", "a", escape]
    some(:choose(list)) if list.is_typing => ["A", "y", "x", down, "\r", "\r", escape]
    some(:choose(_)) if rng.below(3) == 0 => table_pastes + ["/", "/", code_paste]
    some(:choose(_)) => ["\r", "\r", delete, backspace, "x", down, down, "y", "q", escape]
    some(:code) => [escape, escape, escape, "x", "n", code_paste]
    else => ["y", "y", "y", "y", "n", "n", escape, "\r", "q", "z", code_paste]
  }

  [keys[rng.below(keys.size)]]
}

// Whatever the model says, a diagram goes without a question only if the file has it at that
// moment.
fn press_without_loss(edit window: Window, keys: Str) {
  before = window.app.form.crossings
  is_leaving = match window.app.dialog {
    none => keys is "n" | "q" or keys == code_paste
    some(:browsing(_)) => keys == "\r"
    else => false
  }

  window.press(keys)
  if is_leaving and window.app.dialog is none and not before.is_empty() {
    expect storage.load(path).knots.any((_, crossings) => crossings == before)
  }
}

// Another program puts back a backup from before anything was saved.
fn lose_entries(edit shelf: Shelf) {
  shelf.book = Map()
  Fs.files[path] = concat([`{"knots":{}}`, "\n"])
}

fn opened(shelf: Shelf) -> (Window, Model) { (Window((90, 24)), Model { seen: shelf.book }) }

test "whatever keys are pressed in two windows, both follow the rules" (seed: u64) {
  set_time_limit(120s)
  var rng = random.new(seed), shelf = Shelf {}, turn = 0
  var windows = List.filled_by(2, _ => opened(shelf))
  room = Fs.free_bytes
  for _ in 0..150 {
    if rng.below(5) == 0 { turn = 1 - turn }
    shelf.is_full = rng.below(10) == 0
    Fs.free_bytes = if shelf.is_full { 0 } else { room }

    if rng.below(60) == 0 { lose_entries(edit shelf) }
    whole = Fs.files.get(path) else []
    shelf.is_damaged = not whole.is_empty() and rng.below(15) == 0
    if shelf.is_damaged { Fs.files[path].truncate(1 + rng.below(whole.size - 2)) }

    edit pair = windows[turn]
    keys = next_keys(pair.1, edit rng)
    press_without_loss(edit pair.0, keys.join(""))
    if shelf.is_damaged {
      expect Fs.files[path].size < whole.size and whole.starts_with(Fs.files[path])
      Fs.files[path] = whole
    }

    for key in keys { pair.1.press(edit shelf, key) }
    check(pair.0, pair.1, shelf)
    if pair.1.has_quit { pair = opened(shelf) }
  }
}
