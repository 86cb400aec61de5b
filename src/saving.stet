// Puts the bay that's left into the file that --save names.
import file_changes { Snapshot }
import file_details
import io

// A failing disk can report an error after the new file has taken the old one's place. A save is
// `in_doubt` after any error that may have come so late.
pub type Outcome = saved | in_doubt

// Whether the bay's file is the one to be saved over. Looking up one path and then the other isn't
// enough, since another run may replace the file in between.
pub fn is_in_place(from: Path, to: Path) -> Bool {
  // No save replaces a pipe or a device, and opening one twice could lose what's in it.
  if io.stat(from) is some(found) and found.kind != :file { return io.is_same_file(from, to) }
  loop {
    bay = io.open(from)
    if is_at(bay, to) { return true }
    if is_at(bay, from) { return false }
  }
}

// Each save puts a new file at the path, and that can't be mistaken for one that's still open. So
// if a file was opened at this path and is still there, nothing has been saved there since.
fn is_at(file: io.File, path: Path) -> Bool {
  io.stat(path) is some(found) and found.is_same_file(file.stat())
}

// If this fails, it has put nothing into the file. `original` is what this run read from the same
// file, if it's the bay's own.
pub fn save(path: Path, text: Str, original: [u8]?) -> Outcome {
  if original is none and io.stat_no_follow(path) is none { return create_file(path, text) }

  // Other runs can change the text at any time, so only the old file itself can show that a save
  // didn't go in. One that can't be opened may still be saved over.
  old_file: io.File? = file_details.open_regular_file(path) catch _ { none }
  replace_file(path, text, original) catch error {
    if error.reason is not :other { fail error }  // Any other reason comes before the rename.
    is_untouched = (old_file is some(file) and is_at(file, path)) catch _ { false }
    if is_untouched { fail error }
    return :in_doubt
  }

  :saved
}

// The search can take seconds, so the bay's own file is only replaced if it hasn't changed since.
fn replace_file(path: Path, text: Str, original: [u8]?) {
  if original is some(bytes) {
    Snapshot { bytes: copy bytes }.replace_if_unchanged(path, text)
  } else {
    io.save(path, text)
  }
}

// With no old file to look for, this makes a save's two syncs itself, to know which of them failed.
fn create_file(path: Path, text: Str) -> Outcome {
  var is_written = false
  file_changes.save_by_writer(path, durable: false, out => {
    out.add(text)
    out.sync()
    is_written = true
  }) catch error {
    if is_written and error.reason is :other { return :in_doubt }
    fail error
  }

  io.sync_parent(path) catch _ { return :in_doubt }
  :saved
}
