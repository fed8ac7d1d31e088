// The state of the interface, and what the user can do to it.
import ./crossing { Crossing }
import ./form { Form }
import ./mistakes { Mistakes }
import ./report { Line }
import ./results

// What's known about the diagram in the form.
pub data Findings { mistakes: Mistakes, report: List<Line> }

fn examine(crossings: [Crossing]) -> Frozen<Findings> {
  found = mistakes.find(crossings)
  Frozen.of(Findings {
    report: report.lines(crossings, found, results.of(crossings)),
    mistakes: found,
  })
}

pub type App {
  pub readonly form: Form = Form.new(),
  // The form as it was before each change, the latest last.
  history: List<Frozen<Form>> = [],
  // The view runs several times for each key, so this is only worked out when a crossing changes.
  pub readonly findings: Frozen<Findings>,
  // A line that's shown until the next key.
  pub notice: Text = "",
}

pub fn App.new() -> App { App { findings: examine([]) } }

pub fn App.change_form<E>(edit self, change: fn(edit Form) fails E) {
  var before = copy @form
  change(edit @form)
  if @form.crossings == before.crossings { return }
  before.discard_typed()
  @history.push(Frozen.of(before))
  @findings = examine(@form.crossings)
}

pub fn App.undo(edit self) {
  if @form.typed is not none { return @form.discard_typed() }
  earlier = @history.pop() else return @notice.add("There's nothing to undo.")
  @form = earlier.value
  @findings = examine(@form.crossings)
}

pub fn App.type_digit(edit self, digit: Int) {
  require 0 <= digit <= 9

  @change_form(form => form.type_digit(digit)) catch _ {
    @notice = "That number is too large for a label."
  }
}
