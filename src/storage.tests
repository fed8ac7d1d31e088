import system { FakeDisk }
import ./knot_table
import ./notebook { Conflict }
import ./samples { Twist, closed_braid, diagram }

with Fs, Disk, FileInfo, FileControl = FakeDisk.new()

const path = "notebook.json"

fn save(name: Str, code: Str, replacing: Str? = none) {
  _ = update(
    path,
    book => book.put(name, diagram(code), replacing.map(old_code => diagram(old_code))),
  )
}

fn names() -> List<Text> { load(path).knots.keys().map(name => "{name}") }

test "a missing file is an empty notebook" { expect names().is_empty() }

test "so is an empty file" {
  Fs.files[path] = []
  expect names().is_empty()
  save("a", "1 1 2 2")
  expect names() == ["a"]
}

test "the file's format" {
  Fs.files[path] =
    copy `{"knots":{"draft":[{"strands":[1,1,2,null],"under":"first_and_third"}]}}`.bytes
  expect load(path).knots["draft"] == diagram("1 1 2 _")
}

test "a saved knot reads back as it was" (twists: List<Twist>, name: notebook.Name) {
  saved = update(path, book => book.put(name, closed_braid(twists), none))
  expect load(path) == saved and saved.knots[name] == closed_braid(twists)
}

test "an entry is only replaced or removed by someone who has seen it" {
  save("a", "1 1 2 2")
  save("b", "1 2 2 1")
  expect save("a", "3 3 4 4") fails Conflict { .. }
  expect save("a", "3 3 4 4", "5 5 6 6") fails Conflict { .. }
  save("a", "3 3 4 4", "1 1 2 2")
  expect update(path, book => book.remove("a", diagram("1 1 2 2"))) fails Conflict { .. }
  _ = update(path, book => book.remove("a", diagram("3 3 4 4")))
  expect names() == ["b"]
}

test "a file that isn't a notebook is left alone" {
  text = each(
    "shopping list",
    `{"name":"another program's file"}`,
    `{"knots":{"a":[{"strands":[1,1,2]}]}}`,
    `{"knots":{"a":[{"strands":[-1,-1,2,2]}]}}`,
    `{"knots":{"a":[],"a":[{"strands":[1,1,2,2]}]}}`,
    `{"knots":{"":[]}}`,
  )
  Fs.files[path] = copy text.bytes
  expect save("b", "1 1 2 2") fails json.Error { .. }
  expect Fs.files[path] == text.bytes
}

test "a power cut while a table is added leaves all of it or none" {
  save("a", "1 1 2 2")
  offered = knot_table.parse("a: 1 2 2 1\nb: 1 2 2 1\nc: 1 1 2 2")
  Disk.power_loss_after = each(0..10)
  _ = update(path, book => _ = book.add_all(offered)) catch _ { Notebook.new() }
  Disk.restart(each(0..10))
  expect names() == ["a", "b", "c"] or names() == ["a"]
  expect load(path).knots["a"] == diagram("1 1 2 2")
}

test "a power cut during a save leaves the old notebook or the new one" {
  save("a", "1 1 2 2")
  Disk.power_loss_after = each(0..10)
  is_saved = {
    save("b", "1 2 2 1")
    true
  } catch _ {
    false
  }

  Disk.restart(each(0..10))
  expect names() == ["a", "b"] or (names() == ["a"] and not is_saved)
}
