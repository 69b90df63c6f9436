// Loads and saves a note, which other people may be editing too.
import io

// Someone else has saved `contents` in the file.
pub data Changed { contents: List<u8> }

// A note that doesn't exist yet is empty.
pub fn load(path: Path) -> Text {
  io.read_text(path) catch io.Error { reason: :missing, .. } { "" }
}

// Saves the text, unless that would replace something other than what's `expected`.
pub fn save(path: Path, text: Str, expected: [u8]) {
  io.update(path, wait: 2s, found => {
    if found is some(contents) and contents != expected and contents != text.bytes {
      fail Changed { contents }
    }

    copy text.bytes
  })
}
