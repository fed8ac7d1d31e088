// A terminal that doesn't mark pastes sends their text as keys. No text may remove an entry.
import random
import system { FakeDisk }
import ./samples { kink }
import ./storage
import ./window { pasted, path, with_two_knots }

with Fs, Disk, FileInfo, FileControl = FakeDisk.new()

// The keys that reach each screen but the question about removing, whose answer is a letter.
const ways_in: List<Text> = [
  "",
  "o",
  "o/",
  "o/k\r",
  "o\r",
  "?",
  "{kink}c",
  "{kink}s",
  "{kink}strefoil\r",
  "{kink}o\r",
  "o{pasted("new: {kink}")}",
]

// UTF-8 for the last two has the bytes 0x88 and 0x9B, which are control codes by themselves.
const plain_characters =
  List.filled_by(95, index => "{Char(u8(32 + index))}") + ["\t", "\r", "\n", "é", "結", "È", "Û"]

fn has_both_knots() -> Bool {
  book = storage.load(path)
  book.knots.has("kink") and book.knots.has("trefoil")
}

test "no character asks to remove an entry or removes one, on any screen" {
  var start = with_two_knots()
  start.press(each(ways_in))
  for character in plain_characters {
    var window = copy start
    window.press(character)
    expect not window.asks("Remove") and has_both_knots()
  }
}

// Half of what's drawn is from these, which lead from one screen to another or end a key's code.
const likely_pieces: List<Text> = ["o", "o", "y", "y", "n", "s", "x", "/", "\r", "\n", "\t", "[3~"]

test "no plain text removes an entry, whether or not it's marked as a paste" (seed: u64) {
  var rng = random.new(seed), window = with_two_knots()
  window.press(ways_in[rng.below(ways_in.size)])
  for _ in 0..60 {
    pieces = if rng.below(2) == 0 { likely_pieces } else { plain_characters }
    piece = pieces[rng.below(pieces.size)]
    window.press(if rng.below(5) == 0 { pasted(piece) } else { piece })
    expect has_both_knots()
    if window.session.has_quit() { return }
  }
}
