// A table of knots as text, with a name and a PD code on each line.
import unicode
import ./crossing { Crossing }
import ./flatness
import ./notebook { Knots, Name }
import ./pd_code
import ./sphere
import ./wiring { Wiring }

pub type Problem =
  | no_name
  | no_code
  | bad_code(column: Int, message: Text)
  | unfinished
  | repeated_name

// Lines are counted from 1, blank ones included.
pub data BadLine { number: Int, problem: Problem }

// Returns the knots in the table's order, or fails at the first line that's wrong.
pub fn parse(pasted: Str) -> Knots {
  claim if succeeds {
    every _, crossings in result { is_finished(crossings) }
  }

  var knots: Knots = Map()
  for index, line in pd_code.with_line_feeds(pasted).lines() {
    if line.is_blank() { continue }
    (name, crossings) = parse_line(line) catch problem {
      fail BadLine { number: index + 1, problem }
    }

    if knots.has(name) { fail BadLine { number: index + 1, problem: :repeated_name } }
    knots[name] = crossings
  }

  knots
}

spec fn is_finished(crossings: [Crossing]) -> Bool {
  crossings.size > 0
    and Wiring.of(crossings) returns _
    and sphere.is_drawing(Wiring.of(crossings).mates)
}

fn parse_line(line: Str) -> (Name, List<Crossing>) {
  claim if succeeds { is_finished(result.1) }

  (before, after) = if line.has(':') { line.cut_last(':') } else { line.cut('\t') }
  code = after else fail if is_code(line) { Problem.no_name } else { Problem.no_code }
  name = Name.of(unicode.trim(before)) else fail Problem.no_name
  if code.is_blank() { fail Problem.no_code }
  crossings = pd_code.parse(code) catch e {
    fail Problem.bad_code(before.char_count() + 1 + e.column, e.message)
  }

  if not flatness.is_finished(Wiring.of(crossings)) { fail Problem.unfinished }
  (name, crossings)
}

fn is_code(text: Str) -> Bool {
  _ = pd_code.parse(text) catch _ { return false }
  true
}

pub fn BadLine.text(self) -> Text {
  reason = match @problem {
    :no_name => "has no name"
    :no_code => "has no code after a colon or a tab"
    :bad_code(column, message) => "has a bad code at column {column}: {message}"
    :unfinished => "isn't a finished diagram"
    :repeated_name => "repeats an earlier line's name"
  }

  "line {@number} {reason}"
}
