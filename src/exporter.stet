// Writes exports, and keeps them from replacing text that the designer may want.
import file_changes { Snapshot }
import io

pub type Refusal = own_file | other_text

// `last` is what this run of the editor last exported.
pub type Exporter { last: Text? }

pub fn Exporter.new() -> Exporter { Exporter { last: none } }

// Fails rather than write over the puzzle, or over other text unless it `replaces` that.
pub fn Exporter.write(edit self, puzzle: Path, path: Path, text: Str, replaces: Bool) {
  claim never uses files except [files.read, io.save, Snapshot.replace_if_unchanged]
  claim before io.save(to, contents, _) { replaces and to == path and contents == text.bytes }

  // Otherwise it loses nothing that this run didn't export.
  claim before Snapshot.replace_if_unchanged(found, to, contents, _) {
    to == path
      and contents == text.bytes
      and if found.bytes is some(lost) {
        lost == contents or (old @last is some(ours) and lost == ours.bytes)
      }
  }

  // A text only counts as exported once it has been written.
  claim if succeeds {
    @last == text and (io.save returned _ or Snapshot.replace_if_unchanged returned _)
  } else {
    @last == old @last
  }

  is_own_file = io.is_same_file(puzzle, path) catch e {
    // A file that can't even be looked up can't be read.
    if e.path == path.display() and not replaces { fail Refusal.other_text }
    fail e
  }

  if is_own_file { fail Refusal.own_file }
  if replaces { io.save(path, text) } else { @write_if_free(path, text) }
  @last = text
}

// A file is free if it's missing, or holds this text or the last export.
fn Exporter.write_if_free(self, path: Path, text: Str) {
  // Reading a pipe could wait forever.
  details = io.stat(path) catch _ { fail Refusal.other_text }
  if details is some(entry) and entry.kind is not :file { fail Refusal.other_text }

  ours = @last else text
  found = file_changes.snapshot(path, max_bytes: max(text.size, ours.size)) catch _ {
    fail Refusal.other_text
  }

  if found.bytes is some(held) and held != text.bytes and held != ours.bytes {
    fail Refusal.other_text
  }

  found.replace_if_unchanged(path, text) catch io.Error { reason: :changed, .. } {
    fail Refusal.other_text
  }
}
