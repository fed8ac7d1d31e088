// Two windows share a notebook, and take turns at random keys. After each key, the file, the form
// and the screen have to agree with a plain model of the rules in NOTES.md.
import random
import system { FakeDisk }
import ./results
import ./window { Window, delete, down, escape, home, path, up }

with Fs, Disk, FileInfo, FileControl = FakeDisk.new()

data Page { name: Text, crossings: List<Crossing> }
type Book = Map<Text, List<Crossing>>

type Question =
  | name(Text)
  | replace(Page)
  | choose(row: Int)
  | remove(Page)
  | discard(then_open: Page?, then_quit: Bool)

// The notebook's file, whether the disk has room to change it, and whether it can be read just now.
data Shelf { book: Book = Map(), is_full: Bool = false, is_damaged: Bool = false }

data Model {
  // The notebook, as this window last read it.
  seen: Book,
  form: Form = Form.new(),
  earlier: List<Form> = [],
  origin: Page? = none,
  question: Question? = none,
  has_quit: Bool = false,
  last_key: Text = "",
}

fn Model.is_unsaved(self) -> Bool {
  is_kept = @origin is some(page) and @seen.get(page.name) == @form.crossings
  @form.typed is not none or not (is_kept or @form.crossings.is_empty())
}

fn Model.press(edit self, edit shelf: Shelf, key: Str) {
  previous = replace(edit @last_key, key)
  question = @question else return @press_in_form(shelf, key, previous)
  is_answer = key == escape or (question is not (:name(_) | :choose(_)) and key is "y" | "n")
  if is_answer { @question = none }
  match (question, key) {
    (:name(name), "\r") => if not name.is_empty() {
      @save(edit shelf, name, if @origin?.name == name { @origin?.crossings } else { none })
    }
    (:name(_), "\x15") => @question = :name("")
    (:name(name), "a" | "y") => @question = :name(name + key)
    (:replace(page), "y") => @save(edit shelf, page.name, page.crossings)
    (:choose(row), _) if not is_answer => @choose(shelf, row, key)
    (:remove(page), "y") if not shelf.is_damaged => {
      is_changed = shelf.book.get(page.name) is some(found) and found != page.crossings
      if not is_changed and shelf.is_full and shelf.book.has(page.name) { return }
      if not is_changed { _ = shelf.book.swap_remove(page.name) }
      @seen = shelf.book
    }
    (:discard(page, quits), "y") => @leave(page, quits)
    else => {}
  }
}

fn Model.press_in_form(edit self, shelf: Shelf, key: Str, previous: Str) {
  var before = copy @form
  before.discard_typed()
  match key {
    "z" if @form.typed is not none => return @form.discard_typed()
    "z" => return if @earlier.pop() is some(form) { @form = form }
    "n" | "q" => return @ask_to_leave(shelf, none, key == "q")
    "s" | "o" => @form.enter_typed()
    "," => if @form.typed is not none { @form.next() }
    " " if previous == "," => {}
    " " | "\r" => @form.next()
    "u" => @form.switch_under()
    "r" => @form.reverse_crossing()
    "x" => @form.remove_crossing()
    _ if key == up => @form.move_to(@form.row - 1, @form.column)
    _ if key == home => @form.move_to(0, 0)
    _ if key == delete => @form.clear_entry()
    _ if key.to_int() is some(digit) => @form.type_digit(digit)
    else => {}
  }

  if @form.crossings != before.crossings { @earlier.push(before) }
  if key == "s" and not @form.crossings.is_empty() { @question = :name(@origin?.name else "") }
  if key == "o" and not shelf.is_damaged { (@seen, @question) = (shelf.book, :choose(0)) }
}

fn Model.save(edit self, edit shelf: Shelf, name: Str, agreed: List<Crossing>?) {
  @question = none
  if shelf.is_damaged { return }
  found = shelf.book.get(name)
  if found is some(theirs) and theirs != agreed and theirs != @form.crossings {
    @question = :replace(Page { name, crossings: theirs })
  } else if shelf.is_full and found != @form.crossings {
    return
  } else {
    shelf.book[name] = @form.crossings
    @origin = Page { name, crossings: @form.crossings }
  }

  @seen = shelf.book
}

fn Model.choose(edit self, shelf: Shelf, row: Int, key: Str) {
  name = @seen.keys().sorted().get(row) else return
  page = Page { name, crossings: @seen[name] }
  if key == down { @question = :choose(min(row + 1, @seen.size - 1)) }
  if key == "x" { @question = :remove(page) }
  if key == "\r" { @ask_to_leave(shelf, page, false) }
}

fn Model.ask_to_leave(edit self, shelf: Shelf, page: Page?, quits: Bool) {
  seems_saved = not @is_unsaved() and not @form.crossings.is_empty()
  if seems_saved and not shelf.is_damaged { @seen = shelf.book }
  is_at_risk = @is_unsaved() or (seems_saved and shelf.is_damaged)
  if is_at_risk { @question = :discard(page, quits) } else { @leave(page, quits) }
}

fn Model.leave(edit self, page: Page?, quits: Bool) {
  self = Model {
    seen: @seen,
    form: Form.new(page?.crossings else []),
    origin: page,
    has_quit: quits,
  }
}

// What the screen should say about matches, with each entry's results worked out afresh.
fn Model.matches(self) -> List<Text>? {
  :known(mine) = results.of(@form.crossings) else return none
  @seen.keys().sorted().filter_map(name => {
    :known(theirs) = results.of(@seen[name]) else return none
    if (mine.loops, mine.colorings) != (theirs.loops, theirs.colorings) { return none }
    if mine.normalized == theirs.normalized { return "• {name}" }
    if mine.normalized.mirrored() == theirs.normalized { "• {name} (mirror image)" } else { none }
  })
}

fn check(window: Window, model: Model, shelf: Shelf) {
  expect Map.of(storage.load(path).knots.entry_list(), page => ("{page.key}", page.value))
    == shelf.book
  expect window.session.has_quit() == model.has_quit
  if model.has_quit { return }

  expect window.app.form == model.form
  expect window.screen.contains("(not saved)") == model.is_unsaved()
  expect match model.question {
    some(:name(_)) => window.screen.contains("Save in the notebook as")
    some(:replace(page)) => window.asks("diagram named {page.name}.")
    some(:choose(_)) => window.screen.contains("Enter open")
    some(:remove(page)) => window.asks("Remove {page.name} from")
    some(:discard(_, _)) => window.asks("Discard it?")
    none => window.screen.contains("Crossings")
  }

  expect (window.app.dialog is none) == (model.question is none)
  if model.question is not none { return }
  listed = model.matches() else {
    expect not window.reports("matches")
    return
  }

  caution = "Not proof: different knots can match."
  said = if listed.is_empty() { "No entry" } else { "{caution} {listed.join(" ")} Loops" }
  expect window.reports("Possible matches: {listed.size} {said}")
}

// Three unknots, the two trefoils and a draft, so that entries often match and often differ.
const knots = [
  "1 1 2 2 ",
  "1 2 2 1",
  "1 4 2 5 3 6 4 1 5 2 6 3 ",
  "4 2 5 1 6 4 1 3 2 6 3 5 ",
  "1 2 ",
  "1,1, 2 ,2,",
]

// Mostly keys that mean something just now, and some that are meant for another screen.
fn next_keys(model: Model, edit rng: random.Rng) -> List<Text> {
  if model.question is none and model.form == Form.new() and rng.below(4) > 0 {
    return knots[rng.below(knots.size)].chars.map(char => "{char}")
  }

  keys: List<Text> = match model.question {
    none if rng.below(3) == 0 => [
      "1",
      " ",
      ",",
      "u",
      "u",
      "r",
      "x",
      "z",
      "z",
      "y",
      up,
      home,
      delete,
    ]
    none => ["s", "s", "s", "s", "o", "o", "o", "n", "n", "z", "q"]
    some(:name("")) => ["a", "a", "y", "y", "\r", escape]
    some(:name(_)) => ["\r", "\r", "\r", "\r", "\r", "\x15", "\x15", "a", escape]
    some(:choose(_)) => ["\r", "\r", "x", "x", down, down, "y", "q", escape]
    else => ["y", "y", "y", "y", "n", "n", escape, "\r", "q", "z"]
  }

  [keys[rng.below(keys.size)]]
}

// Whatever the model says, a diagram goes without a question only if the file has it at that
// moment.
fn press_without_loss(edit window: Window, keys: Str) {
  diagram = window.app.form.crossings
  is_leaving = match window.app.dialog {
    none => keys is "n" | "q"
    some(:browsing(_)) => keys == "\r"
    else => false
  }

  window.press(keys)
  if is_leaving and window.app.dialog is none and not diagram.is_empty() {
    expect storage.load(path).knots.any((_, crossings) => crossings == diagram)
  }
}

// Another program puts back a backup from before anything was saved.
fn lose_entries(edit shelf: Shelf) {
  shelf.book = Map()
  Fs.files[path] = concat([`{"knots":{}}`, "\n"])
}

fn opened(shelf: Shelf) -> (Window, Model) { (Window((90, 24)), Model { seen: shelf.book }) }

test "whatever keys are pressed in two windows, both follow the rules" (seed: u64) {
  set_time_limit(120s)
  var rng = random.new(seed), shelf = Shelf {}, turn = 0
  var windows = List.filled_by(2, _ => opened(shelf))
  room = Fs.free_bytes
  for _ in 0..120 {
    if rng.below(5) == 0 { turn = 1 - turn }
    shelf.is_full = rng.below(10) == 0
    Fs.free_bytes = if shelf.is_full { 0 } else { room }

    if rng.below(60) == 0 { lose_entries(edit shelf) }
    whole = Fs.files.get(path) else []
    shelf.is_damaged = not whole.is_empty() and rng.below(15) == 0
    if shelf.is_damaged { Fs.files[path].truncate(1 + rng.below(whole.size - 2)) }

    edit pair = windows[turn]
    keys = next_keys(pair.1, edit rng)
    press_without_loss(edit pair.0, keys.join(""))
    if shelf.is_damaged {
      expect Fs.files[path].size < whole.size and whole.starts_with(Fs.files[path])
      Fs.files[path] = whole
    }

    for key in keys { pair.1.press(edit shelf, key) }
    check(pair.0, pair.1, shelf)
    if pair.1.has_quit { pair = opened(shelf) }
  }
}
