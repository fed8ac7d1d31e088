// PD codes as text, which is how the knot tables and other tools write a diagram.
import scan { Scanner }
import ./crossing { Crossing, Label }

const digits = ascii_set("0123456789")
const brackets = [("[", "]"), ("(", ")"), ("\{", "}")]

// A terminal may end a paste's lines in CR, LF or both.
pub fn with_line_feeds(pasted: Str) -> Text { pasted.replace("\r\n", "\n").replace("\r", "\n") }

// A code is written as one word for each crossing, so that it can be wrapped between them.
pub fn words(rows: [[Label; 4]]) -> List<Text> {
  List.filled_by(rows.size, index => {
    [a, b, c, d] = rows[index]
    before = if index == 0 { "PD[" } else { "" }
    after = if index == rows.size - 1 { "]" } else { "," }
    "{before}X[{a},{b},{c},{d}]{after}"
  })
}

// Fails with a scan.ParseError, which says where the text stops being a code.
pub fn parse(pasted: Str) -> List<Crossing> {
  text = with_line_feeds(pasted)
  var input = scan.new(text)
  crossings = if is_at_label(edit input) { bare_labels(edit input) } else { bracketed(edit input) }
  if not is_at_end(edit input) { fail input.error("expected nothing more") }
  crossings
}

fn bare_labels(edit input: Scanner) -> List<Crossing> {
  var crossings = List<Crossing>()
  loop {
    var crossing = Crossing {}
    for place in 0..4 {
      if place > 0 { _ = eat(edit input, ",") }
      crossing.strands[place] = label(edit input)
    }

    crossings.push(crossing)
    if not eat(edit input, ",") and not is_at_label(edit input) { return crossings }
  }
}

fn bracketed(edit input: Scanner) -> List<Crossing> {
  closer = open_whole(edit input)
  var crossings: List<Crossing> = [one_crossing(edit input)]
  while eat(edit input, ",") or is_at_crossing(input) { crossings.push(one_crossing(edit input)) }
  if closer is some(bracket) { demand(edit input, bracket) }
  crossings
}

// Reads the bracket around the whole code, if it has one, and returns the one that closes it.
// Without PD, a bracket that has a label after it belongs to the first crossing.
fn open_whole(edit input: Scanner) -> Str? {
  if eat(edit input, "PD") {
    return open_bracket(edit input) else fail input.error("expected [")
  }

  var ahead = copy input
  closer = try open_bracket(edit ahead)
  if not is_at_crossing(ahead) { return none }
  input = ahead
  closer
}

fn one_crossing(edit input: Scanner) -> Crossing {
  expected = if eat(edit input, "X") { "[" } else { "a crossing" }
  closer = open_bracket(edit input) else fail input.error("expected {expected}")
  var crossing = Crossing {}
  for place in 0..4 {
    crossing.strands[place] = label(edit input)
    demand(edit input, if place < 3 { "," } else { closer })
  }

  crossing
}

fn label(edit input: Scanner) -> Label {
  if not is_at_label(edit input) { fail input.error("expected a label") }
  start = input.offset()
  number =
    input.eat_while(digits).to_int() else fail input.error_at(start, "the label is too large")
  number
}

// Returns the bracket that closes the one that it reads.
fn open_bracket(edit input: Scanner) -> Str? {
  for (opener, closer) in brackets {
    if eat(edit input, opener) { return closer }
  }

  none
}

fn is_at_crossing(take input: Scanner) -> Bool {
  eat(edit input, "X") or open_bracket(edit input) is not none
}

fn is_at_label(edit input: Scanner) -> Bool {
  skip_space(edit input)
  input.peek_byte() is some(byte) and digits.has(byte)
}

fn is_at_end(edit input: Scanner) -> Bool {
  skip_space(edit input)
  input.is_at_end()
}

fn eat(edit input: Scanner, token: Str) -> Bool {
  skip_space(edit input)
  input.eat(token)
}

fn demand(edit input: Scanner, token: Str) {
  if not eat(edit input, token) { fail input.error("expected \"{token}\"") }
}

// The scanner's own tokens only skip ASCII, and text from a web page often has no-break spaces.
fn skip_space(edit input: Scanner) { _ = input.eat_chars_while(char => char.is_space()) }
