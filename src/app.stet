// The state of the interface, and what the user can do to it.
import io
import json
import unicode
import ./catalog { Entry }
import ./crossing { Crossing }
import ./form { Form }
import ./knot_table
import ./listing { Listing }
import ./mistakes { Mistakes }
import ./notebook { Conflict, Knots, Name, Notebook, Tally }
import ./numbering
import ./pd_code
import ./report { Line }
import ./storage

// What's known about the diagram in the form.
pub data Findings { mistakes: Mistakes, report: List<Line> }

fn examine(crossings: [Crossing], entries: [Entry]) -> Frozen<Findings> {
  found = mistakes.find(crossings)
  Frozen.of(Findings { report: report.lines(crossings, found, entries), mistakes: found })
}

// An entry of the notebook as the user saw it, which the file may no longer have.
pub data NamedDiagram { name: Name, crossings: List<Crossing> }

// The ways to leave the diagram that's in the form.
pub type Departure = quit | start_new | open(NamedDiagram) | paste(Frozen<List<Crossing>>)

pub type Dialog =
  | help
  | naming(Text)
  | replacing(NamedDiagram)
  | browsing(Listing)
  | adding(Frozen<Knots>, back_to: Listing)
  | removing(NamedDiagram, back_to: Listing)
  | discarding(Departure)
  | code(words: Frozen<List<Text>>, top: Size)

pub type App {
  notebook_path: Path,
  // The notebook, as it was when it was last read or saved.
  pub readonly entries: Frozen<List<Entry>>,
  pub readonly form: Form = Form.new(),
  // The form as it was before each change, the latest last.
  history: List<Frozen<Form>> = [],
  // The view runs several times for each key, so this is only worked out after a change.
  pub readonly findings: Frozen<Findings>,
  // Goes up whenever the diagram changes, an entry is opened or a new knot is started or pasted.
  pub readonly revision: Int = 0,
  // The entry that the form was opened from or last saved as.
  pub readonly saved: NamedDiagram? = none,
  pub dialog: Dialog? = none,
  pub readonly has_quit: Bool = false,
  // A line that's shown until the next key.
  pub notice: Text = "",
  // Whether the form's last input was a comma. Only `form_keys.handle` reads or sets it.
  pub was_comma: Bool = false,
  // Text that's waiting for main to send it to the terminal's clipboard.
  pub to_copy: Text? = none,
}
  // The marks, the results and the matches are always those of this form and these entries.
  claim identical(@findings, examine(@form.crossings, @entries.value))
  // The diagram never changes within a revision.
  claim every method {
    @form.crossings == old @form.crossings or @revision > old @revision
  }

// Fails if the notebook can't be read.
pub fn App.new(notebook_path: Path) -> App {
  entries = catalog.entries(storage.load(notebook_path))
  App { notebook_path, findings: examine([], entries), entries: Frozen.of(entries) }
}

fn App.use_notebook(edit self, book: Notebook) {
  @entries = Frozen.of(catalog.entries(book, @entries.value))
  @findings = examine(@form.crossings, @entries.value)
}

// Begins a new revision with this form, and returns the one that it replaces.
fn App.revise(edit self, take form: Form) -> Form {
  replaced = replace(edit @form, form)
  @revision += 1
  @findings = examine(@form.crossings, @entries.value)
  replaced
}

pub fn App.change_form<E>(edit self, change: fn(edit Form) fails E) {
  var changed = copy @form
  change(edit changed)
  if changed.crossings == @form.crossings {
    @form = changed
    return
  }

  var before = @revise(changed)
  before.discard_typed()
  @history.push(Frozen.of(before))
}

pub fn App.undo(edit self) {
  if @form.typed is not none { return @form.discard_typed() }
  earlier = @history.pop() else return @notice.add("There's nothing to undo.")
  _ = @revise(earlier.value)
}

pub fn App.type_digit(edit self, digit: Int) {
  require 0 <= digit <= 9

  @change_form(form => form.type_digit(digit)) catch _ {
    @notice = "That number is too large for a label."
  }
}

// This goes by the notebook as it was last read. Before discarding work, ask `would_lose_work`.
pub fn App.has_unsaved_work(self) -> Bool {
  if @form.typed is not none { return true }
  if @form.crossings.is_empty() { return false }

  // The entry may have been removed or replaced since.
  saved = @saved else return true
  not @entries.value.any(entry => entry.name == saved.name and entry.crossings == @form.crossings)
}

// Reads the notebook again before trusting that it has the diagram. One that can't be read may not.
pub fn App.would_lose_work(edit self) -> Bool {
  if @has_unsaved_work() { return true }
  if @form.crossings.is_empty() { return false }
  not @read_notebook() or @has_unsaved_work()
}

pub fn App.ask_for_name(edit self) {
  @change_form(form => form.enter_typed())
  if @form.crossings.is_empty() { return @notice.add("There's nothing to save yet.") }
  @dialog = :naming(if @saved is some(saved) { saved.name } else { "" })
}

// The entry that the form came from is replaced without a question.
pub fn App.save_as(edit self, typed_name: Str) {
  name = Name.of(unicode.trim(typed_name)) else return @notice.add("The knot needs a name.")
  @save(name, if @saved is some(saved) and saved.name == name { saved.crossings } else { none })
}

pub fn App.save(edit self, name: Name, replacing: List<Crossing>?) {
  @dialog = none
  entry = NamedDiagram { name, crossings: @form.crossings }
  is_saved = @change_notebook(
    "Not saved",
    book => book.put(name, entry.crossings, replacing),
  ) catch Conflict { found } {
    if @read_notebook() {
      @dialog = :replacing(NamedDiagram { name, crossings: found })
    }

    return
  }

  if not is_saved { return }
  @saved = entry
  @notice = "Saved as {name}."
}

// Changes the notebook's file, and takes up the result. If the file can't be read or written, it
// says why in a notice that begins with `refusal`, and returns false.
fn App.change_notebook<E>(edit self, refusal: Str, change: fn(edit Notebook) fails E) -> Bool {
  updated = storage.update(@notebook_path, change) catch e {
    @notice = match e {
      io.Error(problem) => "{refusal}: {problem}"
      json.Error(problem) => "{refusal}, since the notebook is damaged: {problem}"
      else => fail e
    }

    return false
  }

  @use_notebook(updated)
  true
}

// Reads the notebook again, since another copy of the program may have changed it. If it can't, it
// says why and returns false.
fn App.read_notebook(edit self) -> Bool {
  book = storage.load(@notebook_path) catch e {
    @notice = "Can't read the notebook: {e}"
    return false
  }

  @use_notebook(book)
  true
}

pub fn App.browse(edit self) {
  @change_form(form => form.enter_typed())
  if @read_notebook() { @dialog = :browsing(Listing {}) }
}

pub fn App.remove(edit self, entry: NamedDiagram, take back_to: Listing) {
  is_removed = @change_notebook(
    "Not removed",
    book => book.remove(entry.name, entry.crossings),
  ) catch Conflict(_) {
    if @read_notebook() {
      @notice = "Not removed, since {entry.name} has just been changed."
    }

    false
  }

  if is_removed { @notice = "Removed {entry.name}." }

  // The notebook may have been read again, and another copy of the program may have moved its rows.
  back_to.reselect(@entries.value, entry.name)
  @dialog = :browsing(back_to)
}

pub fn App.paste_table(edit self, pasted: Str, back_to: Listing) {
  @notice.clear()
  knots = knot_table.parse(pasted) catch bad {
    @notice = "Not added: {bad.text()}."
    return
  }

  if knots.is_empty() { return @notice.add("There's nothing to add.") }
  @dialog = :adding(Frozen.of(knots), back_to)
}

pub fn App.add_table(edit self, knots: Knots, back_to: Listing) {
  claim @form == old @form

  @dialog = :browsing(back_to)
  var tally = Tally {}
  if not @change_notebook("Not added", book => tally = book.add_all(knots)) { return }
  first_taken = if tally.taken.first() is some(name) { " ({name})" } else { "" }
  @notice = "Added: {tally.added}. Already there: {tally.already_there}. "
    + "Taken: {tally.taken.size}{first_taken}."
}

pub fn App.paste_code(edit self, pasted: Str) {
  @notice.clear()
  crossings = pd_code.parse(pasted) catch e {
    @notice = "Not a PD code at line {e.line}, column {e.column}: {e.message}."
    return
  }

  @ask_to_leave(:paste(Frozen.of(crossings)))
}

// A label that's half typed counts toward the code, but stays half typed.
pub fn App.show_code(edit self) {
  claim @form == old @form

  var form = copy @form
  form.enter_typed()
  rows = numbering.as_in_tables(form.crossings)
    else return @notice.add("Only a finished diagram has a code.")

  words = pd_code.words(rows)
  @to_copy = words.join(" ")
  @dialog = :code(Frozen.of(words), 0)
}

pub fn App.ask_to_leave(edit self, departure: Departure) {
  if @would_lose_work() { @dialog = :discarding(departure) } else { @leave(departure) }
}

pub fn App.leave(edit self, departure: Departure) {
  @dialog = none
  match departure {
    :quit => @has_quit = true
    :start_new => @start_from([], none)
    :open(entry) => @start_from(entry.crossings, entry)
    :paste(crossings) => @start_from(crossings.value, none)
  }
}

// The history goes too, or an undo and a save would put one knot under another's name.
fn App.start_from(edit self, crossings: [Crossing], entry: NamedDiagram?) {
  _ = @revise(Form.new(crossings))
  @saved = entry
  @history.clear()
}
