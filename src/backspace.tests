// A terminal sends Backspace as the byte 127 or as Ctrl-H, and nothing may depend on which.
import random
import system { FakeDisk }
import ./samples { kink }
import ./storage
import ./window {
  backspace, ctrl_h, delete, down, entered, escape, left, pasted, path, with_two_knots,
}

with Fs, Disk, FileInfo, FileControl = FakeDisk.new()

test "Ctrl-H, which some terminals send for Backspace, takes back a digit or an entry" {
  expect entered("13{ctrl_h}2 ")[0].strands[0] == 12
  expect entered("1 4 2 5 {ctrl_h}{ctrl_h}")[0].strands == [1, 4, 2, none]
}

test "Del and Backspace ask to remove the entry, unless a search is being typed" {
  var window = with_two_knots()
  erase = each(backspace, ctrl_h)
  window.press("o{delete}")
  expect window.asks("Remove kink from the notebook?")
  window.press("n/kx{erase}")
  expect window.screen.contains("Find: k ") and window.listed() == ["kink"]
  window.press("{erase}{erase}{delete}kx{left}{delete}")
  expect window.screen.contains("Find: k ") and storage.load(path).knots.size == 2

  window.press("\r{erase}y")
  expect window.tells("Removed kink.") and window.listed().is_empty()
  expect storage.load(path).knots.keys() == ["trefoil"]
}

// Between them, these reach every screen.
const other_keys: List<Text> = [
  "13",
  "4 ",
  "2,",
  " ",
  "z",
  "s",
  "o",
  "o",
  "/",
  "ki",
  "\r",
  "y",
  "n",
  "?",
  "c",
  escape,
  left,
  down,
  delete,
  pasted(kink),
  pasted("new: {kink}"),
]

// What's seen and saved after each of some random keys, a third of which are `erase`.
fn history_with(erase: Str, seed: u64) -> List<(Text, Text, List<u8>)> {
  Fs.files.clear()
  var rng = random.new(seed), window = with_two_knots()
  List.filled_by(40, _ => {
    window.press(if rng.below(3) == 0 { erase } else { other_keys[rng.below(other_keys.size)] })
    (window.screen, window.highlighted, Fs.files[path])
  })
}

test "both forms of Backspace do the same, whatever keys come before and after" (seed: u64) {
  expect history_with(ctrl_h, seed) == history_with(backspace, seed)
}
