// Keeps the notebook in a JSON file, which several copies of the program may share.
import io
import json
import ./notebook { Notebook }

// The screen is frozen while a save waits for another copy of the program to finish its own.
const longest_wait = 3s

pub fn load(path: Path) -> Notebook {
  saved = io.read(path) catch io.Error { reason: :missing, .. } { return Notebook.new() }
  decode(saved)
}

// An empty file, as `touch` makes, has nothing in it that a save could erase.
fn decode(saved: [u8]) -> Notebook {
  if saved.is_empty() { Notebook.new() } else { json.decode_saved<Notebook>(saved) }
}

// Changes the notebook as it is in the file now, and returns the result. If the file can't be read
// or the change fails, the file is left as it was.
pub fn update<E>(path: Path, change: fn(edit Notebook) fails E) -> Notebook {
  var updated = Notebook.new()
  io.update(path, wait: longest_wait, contents => {
    updated = decode(contents else [])
    change(edit updated)
    "{json.encode(updated)}\n".into_bytes()
  })

  updated
}
