import random
import ./samples { diagram }

test "a code may have any brackets, or none" {
  code = each(
    "PD[X[1,4,2,5], X[3,6,4,1], X[5,2,6,3]]",
    `{{1, 4, 2, 5},` + "\r" + `{3, 6, 4, 1}, {5, 2, 6, 3}}`,
    "(1,4,2,5) (3,6,4,1) (5,2,6,3)",
    "[1,4,2,5][3,6,4,1],X(5,2,6,3)",
    " PD ( X [ 1 , 4 , 2 , 5 ]\u{a0}X[3,6,4,1]\r\n,\t[5,2,6,003] )\n",
    "1 4 2 5 3 6 4 1 5 2 6 3",
    "1,4,2,5, 3 ,6\t4 1\r5 2 6 3\r",
  )
  expect parse(code) == diagram(samples.left_trefoil)
}

test "one crossing is a code, with or without brackets around the whole" {
  code = each("[1,1,2,2]", "[[1,1,2,2]]", "X[1,1,2,2]", "(X[1,1,2,2])", "PD[[1,1,2,2]]", "1 1 2 2")
  expect parse(code) == diagram("1 1 2 2")
}

expect parse("[0,0,0,9223372036854775807]") == diagram("0 0 0 9223372036854775807")

fn problem(text: Str) -> Text {
  _ = parse(text) catch e { return "{e.line}:{e.column} {e.message}" }
  "none"
}

test "anything else is refused where it goes wrong" {
  (text, expected) = each(
    ("", "1:1 expected a crossing"),
    ("[[1,4,2],[3,6,4,1]]", `1:8 expected ","`),
    ("[[1,4,2,5],[3,6,4,1]", `1:21 expected "]"`),
    ("[1,1,2,2)", `1:9 expected "]"`),
    ("[1,1,2,2]]", "1:10 expected nothing more"),
    ("[1 1 2 2]", `1:4 expected ","`),
    ("[1,1,2,2,3,3,4,4]", `1:9 expected "]"`),
    ("[[[1,1,2,2]]]", "1:3 expected a label"),
    ("[[1,1,2,2]] [[3,3,4,4]]", "1:13 expected nothing more"),
    ("[1,1,2,2],", "1:11 expected a crossing"),
    ("[1,1,2,2],,[3,3,4,4]", "1:11 expected a crossing"),
    ("[1,1,2,2] 3 3 4 4", "1:11 expected nothing more"),
    ("X[1,1,-2,-2]", "1:7 expected a label"),
    ("X[1,1,+2,2]", "1:7 expected a label"),
    ("X[1,1,2,9223372036854775808]", "1:9 the label is too large"),
    ("X[[1,1,2,2]]", "1:3 expected a label"),
    ("X 1 1 2 2", "1:3 expected ["),
    ("PD[]", "1:4 expected a crossing"),
    ("PD[1,1,2,2]", "1:4 expected a crossing"),
    ("PD X[1,1,2,2]", "1:4 expected ["),
    ("4 6 2", "1:6 expected a label"),
    ("1 1 2 2 3", "1:10 expected a label"),
    ("1,1,,2,2", "1:5 expected a label"),
    ("1,1,2,2,", "1:9 expected a label"),
    ("1 1 2 2.5", "1:8 expected nothing more"),
    ("[1,1,2,2]\r\r\n\n[3,é]", "4:4 expected a label"),
  )
  expect problem(text) == expected
}

fn pick(choices: [Str], edit rng: random.Rng) -> Text { "{choices[rng.below(choices.size)]}" }

// Returns the parts of a code, written in any of the ways that have brackets.
fn parts_of(rows: [[Label; 4]], edit rng: random.Rng) -> List<Text> {
  var parts = List<Text>()
  for index, [a, b, c, d] in rows {
    pair = pick(["[]", "()", `{}`], edit rng)
    if index > 0 { parts.push(pick(["", ","], edit rng)) }
    parts += [pick(["", "X"], edit rng), "{pair[..1]}"]
    parts += ["{a}", ",", "{b}", ",", "{c}", ",", "{d}", "{pair[1..]}"]
  }

  if rng.below(2) == 0 { return parts }
  pair = pick(["[]", "()", `{}`], edit rng)
  [pick(["", "PD"], edit rng), "{pair[..1]}"] + parts + ["{pair[1..]}"]
}

test "any rows are read back however they're written, but not without a bracket or a label" (
  first: [Label; 4],
  rest: List<[Label; 4]>,
  seed: u64,
) {
  var rng = random.new(seed)
  rows = [first] + rest.first_items(8)
  parts = parts_of(rows, edit rng)
  spaced = parts.map(part => pick(["", "", " ", "\t", "\r\n", "\u{a0}"], edit rng) + part)
  expect parse(spaced.join("")) == rows.map(([a, b, c, d]) => Crossing { strands: [a, b, c, d] })

  for index, part in parts {
    if part is "" | "," | "X" | "PD" { continue }
    expect parse((spaced[..index] + spaced[index + 1..]).join("")) fails scan.ParseError { .. }
  }
}

test "any text is refused, or has exactly the numbers that are in it" (choices: List<u8>) {
  pieces = [
    "[", "]", "(", "}", "X", "PD", ",", " ", "\r", "é", "7", "1 2 ", "[1,2,3,4]", "[5,6,7,8]",
  ]
  text = choices.first_items(8).map(choice => pieces[choice % pieces.size]).join("")
  crossings = parse(text) catch _ { return }
  numbers = text.split_in(ascii_set_where(byte => not byte.is_digit())).filter_map(n => n.to_int())
  expect crossings.flat_map(crossing => samples.labels_of(crossing)) == numbers
}
