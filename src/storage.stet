// Loads and saves the puzzle's text.
import io
import ./draft

const starter = """
  Title: Elm Row
  People: Ann, Bob, Cara, Dev
  Houses: red, green, blue, white
  Pets: cat, dog, fish, parrot
  Jobs: baker, doctor, pilot, vet

  # One clue a line. F1 shows how.

  """

const max_lock_wait = 1s

pub type Saved {
  // The editor's text when the file was last read or saved.
  pub readonly text: Text,
  // What the file was last seen to hold. It isn't that text if the file is new, or from Windows.
  contents: List<u8>?,
  // The text of a save that failed, which may still have reached the file.
  in_doubt: Text? = none,
  // Whether the file has to go on holding the text. It needn't while it has only been looked at.
  is_kept: Bool = false,
}

pub type ChangedElsewhere {}

// A file that's missing isn't created until the text is edited.
pub fn load(path: Path) -> Saved {
  claim never uses files except [files.read]

  contents = io.read_text(path) catch io.Error { reason: :missing, .. } {
    return Saved { text: starter, contents: none }
  }

  text = draft.with_plain_breaks(contents.trim_prefix("\u{feff}"))
  Saved { text, contents: contents.into_bytes() }
}

// From now on the text is kept in the file, even if it hasn't been edited.
pub fn Saved.keep(edit self) { @is_kept = true }

// Makes sure that the file holds the text, if that has ever been edited or is to be kept. It fails
// rather than overwrite someone else's change.
pub fn Saved.keep_up(edit self, path: Path, text: Str) {
  claim if succeeds { @text == text and @in_doubt is none }

  // It only skips the write if the text has never been saved or edited, or is still in the file.
  claim if succeeds {
    (io.update(path, _, _, _) returned _ and @is_kept)
      or (old @text == text
        and old @in_doubt is none
        and (not old @is_kept or Saved.is_in_file(_, path) returned true))
  }

  claim if old @is_kept { @is_kept }
  claim if fails { @text == old @text }

  if text != @text or @in_doubt is not none or (@is_kept and not @is_in_file(path)) {
    @write(path, text, overwrites: false)
  }
}

// A file that can't be read doesn't count. The save that follows says what's wrong with it.
fn Saved.is_in_file(self, path: Path) -> Bool {
  found = io.read(path) catch _ { return false }
  @contents == found
}

// Saves the text, whatever the file holds.
pub fn Saved.overwrite(edit self, path: Path, text: Str) { @write(path, text, overwrites: true) }

fn Saved.write(edit self, path: Path, text: Str, overwrites: Bool) {
  io.update(path, wait: max_lock_wait, found => {
    if not overwrites and found is some(bytes) and bytes != text.bytes and not @is_ours(bytes) {
      fail ChangedElsewhere {}
    }

    // If the save fails from here on, the file holds one of these two.
    @contents = found.map(bytes => copy bytes)
    @in_doubt = text
    copy text.bytes
  })

  self = Saved { text, contents: copy text.bytes, is_kept: true }
}

fn Saved.is_ours(self, bytes: [u8]) -> Bool {
  (@contents is some(contents) and contents == bytes)
    or (@in_doubt is some(tried) and tried.bytes == bytes)
}

// Keeps a text that couldn't be saved under a new name beside the file, and returns that name.
pub fn rescue(path: Path, text: Str) -> Path {
  // It replaces no file.
  claim never uses files except [io.save_new]
  claim if succeeds {
    any io.save_new(_, contents) returned _ { contents == text.bytes }
  }

  var number = 1
  loop {
    spare: Path = "{path}.unsaved-{number}"
    io.save_new(spare, text) catch io.Error { reason: :exists, .. } {
      number += 1
      continue
    }

    return spare
  }
}
