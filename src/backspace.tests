// A terminal sends Backspace as the byte 127 or as Ctrl-H, and nothing may depend on which.
import random
import system { FakeDisk }
import ./samples { kink }
import ./window { backspace, ctrl_h, delete, down, escape, left, pasted, path, with_two_knots }

with Fs, Disk, FileInfo, FileControl = FakeDisk.new()

// Between them, these reach every screen.
const other_keys: List<Text> = [
  "13",
  "4 ",
  "2,",
  " ",
  "z",
  "s",
  "o",
  "o",
  "/",
  "ki",
  "\r",
  "y",
  "n",
  "?",
  "c",
  escape,
  left,
  down,
  delete,
  pasted(kink),
  pasted("new: {kink}"),
]

// What's seen and saved after each of some random keys, a third of which are `erase`.
fn history_with(erase: Str, seed: u64) -> List<(Text, Text, List<u8>)> {
  Fs.files.clear()
  var rng = random.new(seed), window = with_two_knots()
  List.filled_by(40, _ => {
    window.press(if rng.below(3) == 0 { erase } else { other_keys[rng.below(other_keys.size)] })
    (window.screen, window.highlighted, Fs.files[path])
  })
}

test "both forms of Backspace do the same, whatever keys come before and after" (seed: u64) {
  expect history_with(ctrl_h, seed) == history_with(backspace, seed)
}
