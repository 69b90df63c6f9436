// Keeps a copy of a note that couldn't be saved, when there's nobody to ask what to do with it.
// The copies are in the user's own folder, since the note's may be what's wrong.
import io
import settings
import time

// This leaves room for the rest of a copy's name.
const max_name_bytes = 200

// Returns where the copy is. It never replaces an earlier one.
pub fn keep(text: Str, note_path: Str) -> Path {
  folder = rescue_folder()
  io.make_private_folders(folder)

  note_name = note_path.split('/').last() else note_path
  tag = Random.below(1 << 32).hex(8)
  path: Path = "{folder}/{time.date(Clock.now())}-{tag}-{note_name.last_bytes(max_name_bytes)}"
  io.save_new(path, text)
  path
}

// Returns what to tell the user for as long as there are copies. A folder that can't be read is
// no reason to keep them from their note.
pub fn reminder() -> Text? {
  {
    folder = rescue_folder()
    if io.list_names(folder).is_empty() { return none }
    "Notes that couldn't be saved are in {folder.display()}"
  } catch _ {
    none
  }
}

fn rescue_folder() -> Path {
  settings.path("XDG_STATE_HOME/proofread")
    else settings.path("HOME/.local/state/proofread")
    else fail settings.invalid("HOME", "it isn't set")
}
