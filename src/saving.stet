// Puts the bay that's left into the file that --save names.
import file_changes { Snapshot }
import io

// A failing disk can report an error after the new file has taken the old one's place, and then
// it's `in_doubt` whether the save will last.
pub type Outcome = saved | in_doubt

// Whether the bay's file is the one to be saved over. Looking up one path and then the other isn't
// enough, since another run may replace the file in between.
pub fn is_in_place(from: Path, to: Path) -> Bool {
  // No save replaces a pipe or a device, and opening one twice could lose what's in it.
  if io.stat(from) is some(found) and found.kind != :file { return io.is_same_file(from, to) }
  loop {
    bay = io.open(from)
    if is_at(bay, to) { return true }
    if is_at(bay, from) { return false }
  }
}

// Each save puts a new file at the path, and that can't be mistaken for one that's still open. So
// if a file was opened at this path and is still there, nothing has been saved there since.
fn is_at(file: io.File, path: Path) -> Bool {
  io.stat(path) is some(found) and found.is_same_file(file.stat())
}

// If this fails, it has left the file as it was. `original` is what this run read from the same
// file, if it's the bay's own.
pub fn save(path: Path, text: Str, original: [u8]?) -> Outcome {
  replace_file(path, text, original) catch error {
    if error.reason is :other and may_hold(path, text) { return :in_doubt }
    fail error
  }

  :saved
}

// The search can take seconds, so the bay's own file is only replaced if it hasn't changed since.
fn replace_file(path: Path, text: Str, original: [u8]?) {
  if original is some(bytes) {
    Snapshot { bytes: copy bytes }.replace_if_unchanged(path, text)
  } else {
    io.save(path, text)
  }
}

fn may_hold(path: Path, text: Str) -> Bool {
  contents = io.read(path, max_bytes: text.size) catch error {
    return error.reason is not :missing | :too_large
  }

  contents == text.bytes
}
