// Loads and saves the puzzle's text.
import io

const starter = """
  Title: Elm Row
  People: Ann, Bob, Cara, Dev
  Houses: red, green, blue, white
  Pets: cat, dog, fish, parrot
  Jobs: baker, doctor, pilot, vet

  # One clue a line. F1 shows how.

  """

const max_lock_wait = 1s

// What the file held when it was last read or written, and the editor's text at that time. They
// differ if the file is new, or came from Windows.
pub type Saved { contents: Text?, pub readonly text: Text }

pub type ChangedElsewhere {}

// A file that's missing isn't created until the text is edited.
pub fn load(path: Path) -> Saved {
  contents = io.read_text(path) catch io.Error { reason: :missing, .. } {
    return Saved { contents: none, text: starter }
  }

  Saved { text: contents.trim_prefix("\u{feff}").replace("\r\n", "\n"), contents }
}

// Saves the text if it has been edited, unless that would overwrite someone else's change.
pub fn Saved.keep_up(edit self, path: Path, text: Str) {
  claim if succeeds { @text == text }

  if text == @text { return }
  io.update(path, wait: max_lock_wait, found => {
    if found is some(bytes) and bytes != text.bytes and not @is_of(bytes) {
      fail ChangedElsewhere {}
    }

    copy text.bytes
  })

  self = Saved { contents: text, text }
}

fn Saved.is_of(self, bytes: [u8]) -> Bool {
  @contents is some(contents) and contents.bytes == bytes
}

// Saves the text, whatever the file holds.
pub fn Saved.overwrite(edit self, path: Path, text: Str) {
  io.update(path, wait: max_lock_wait, _ => copy text.bytes)
  self = Saved { contents: text, text }
}

// Keeps a text that couldn't be saved under a new name beside the file, and returns that name.
pub fn rescue(path: Path, text: Str) -> Path {
  var number = 1
  loop {
    spare: Path = "{path}.unsaved-{number}"
    io.save_new(spare, text) catch io.Error { reason: :exists, .. } {
      number += 1
      continue
    }

    return spare
  }
}
