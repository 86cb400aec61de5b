// Puts the bay that's left into the file that --save names.
import file_changes { Snapshot }
import io

// A failing disk can report an error after the new file has taken the old one's place, and then
// it's `in_doubt` whether the save will last.
pub type Outcome = saved | in_doubt

// If this fails, it has left the file as it was. `original` is what this run read from the same
// file, if it's the bay's own.
pub fn save(path: Path, text: Str, original: [u8]?) -> Outcome {
  replace_file(path, text, original) catch error {
    if error.reason is :other and may_hold(path, text) { return :in_doubt }
    fail error
  }

  :saved
}

// The search can take seconds, so the bay's own file is only replaced if it hasn't changed since.
fn replace_file(path: Path, text: Str, original: [u8]?) {
  if original is some(bytes) {
    Snapshot { bytes: copy bytes }.replace_if_unchanged(path, text)
  } else {
    io.save(path, text)
  }
}

fn may_hold(path: Path, text: Str) -> Bool {
  contents = io.read(path, max_bytes: text.size) catch error {
    return error.reason is not :missing | :too_large
  }

  contents == text.bytes
}
