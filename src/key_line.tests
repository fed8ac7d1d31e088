// The line of keys at the foot of the form.
import system { FakeDisk }
import ./window { after }

with Fs, Disk, FileInfo, FileControl = FakeDisk.new()

test "the line of keys names the help at every width" {
  for columns in 40..=80 {
    expect after("", (columns, 10)).last_line().contains("? help")
  }
}

test "the line of keys has as many whole keys as fit" {
  first = "0-9 label  Space next  u under"
  expect after("", (40, 10)).last_line() == "{first}  ? help"
  expect after("", (76, 10)).last_line() == "{first}  z undo  s save  o open  n new  ? help"
  expect after("", (77, 10)).last_line() == "{first}  z undo  s save  o open  n new  ? help  q quit"
}
