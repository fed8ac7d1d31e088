import ./samples { diagram, labels_of, separate_kinks, table_lines }

fn names(text: Str) -> List<Text> { parse(text).keys().map(name => "{name}") }

test "each line that isn't blank is a name and a code, however the lines end" {
  ending = each("\r", "\n", "\r\n")
  knots = parse(table_lines.join(ending) + each("", ending))
  expect knots.keys() == ["3_1", "4_1", "p. 12: Hopf"]
  expect knots["4_1"] == diagram(samples.figure_eight)
  expect knots["p. 12: Hopf"] == diagram(samples.hopf_link)
}

test "the name ends at the last colon, or else the first tab, and is trimmed" {
  expect names("a\tb:\t1 1 2 2") == ["a\tb"]
  expect names("a b\t1\t1\t2\t2") == ["a b"]
  expect names("\u{feff} a\u{a0}: 1 1 2 2\n \t\nA:[1,1,2,2]") == ["a", "A"]
  expect names(each("", " \r\n\t")).is_empty()
}

test "a diagram that's too large for results is still finished" {
  kinks = separate_kinks(25).map(crossing => "{labels_of(crossing)}")
  expect names("many: {kinks.join("")}") == ["many"]
}

test "the first bad line is reported, counting blank ones" {
  (line, reason) = each(
    (": [1,1,2,2]", "has no name"),
    (" \t[1,1,2,2]", "has no name"),
    ("[1,1,2,2]", "has no name"),
    ("5_1", "has no code after a colon or a tab"),
    ("5_1 [1,1,2,2]", "has no code after a colon or a tab"),
    ("5_1: ", "has no code after a colon or a tab"),
    ("é: [1,1,2]", `has a bad code at column 10: expected ","`),
    ("bad: [[1,2,1,2]]", "isn't a finished diagram"),
    ("bad: [1,1,2,3]", "isn't a finished diagram"),
    ("4_1: [1,1,2,2]", "repeats an earlier line's name"),
    (" 3_1 \t[[1,5,2,4],[3,1,4,6],[5,3,6,2]]", "repeats an earlier line's name"),
  )
  text = (table_lines + [line, "another bad line"]).join(each("\r", "\n", "\r\n"))
  expect parse(text) fails BadLine { number: 5, .. }
  _ = parse(text) catch bad {
    expect bad.text() == "line 5 {reason}"
    return
  }
}
