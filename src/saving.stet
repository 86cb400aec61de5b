// Puts the bay that's left into the file that --save names. The bay is read here too, since a save
// over its own file has to know what was in it.
import file_changes { Snapshot }
import file_details
import io

// The bay's file as this run read it. It's in place if it's also the one to be saved over.
pub type Source { pub readonly bytes: List<u8>, is_in_place: Bool }

// A failing disk can report an error after the new file has taken the old one's place. A save is
// `in_doubt` after any error that may have come so late.
pub type Outcome = saved | in_doubt

// Reads the bay from a file or from standard input, for a run that may later save it to `to`.
pub fn read_source(from: Path?, to: Path?) -> Source {
  // Other runs' saves can't change this answer, whenever they come. It's asked first because it
  // opens the bay's file, which needn't still be there once it has been read.
  is_in_place = from is some(bay) and to is some(file) and are_one_file(bay, file)
  Source { bytes: io.reader_or_stdin(from).read_all(), is_in_place }
}

// Looking up one path and then the other isn't enough, since another run may replace the file in
// between.
fn are_one_file(from: Path, to: Path) -> Bool {
  // No save replaces a pipe or a device, and opening one twice could lose what's in it.
  if io.stat(from) is some(found) and found.kind != :file { return io.is_same_file(from, to) }
  loop {
    bay = io.open(from)
    if is_at(bay, to) { return true }
    if is_at(bay, from) { return false }
    // It's at neither path, so it has been replaced since it was opened. Try the new file.
  }
}

// Each save puts a new file at the path, and that can't be mistaken for one that's still open. So
// if a file was opened at this path and is still there, nothing has been saved there since.
fn is_at(file: io.File, path: Path) -> Bool {
  io.stat(path) is some(found) and found.is_same_file(file.stat())
}

// If this fails, it has put nothing into the file.
pub fn save(path: Path, text: Str, source: Source) -> Outcome {
  is_new = not source.is_in_place and io.stat_no_follow(path) is none
  var progress = Progress.writing
  {
    if is_new {
      create_file(path, text, edit progress)
    } else {
      replace_file(path, text, source, edit progress)
    }
  } catch error {
    if is_surely_unsaved(path, progress, error) { fail error }
    return :in_doubt
  }

  :saved
}

// How far a save is known to have got. A save writes a hidden file, and then renames it.
type Progress =
  | writing
  | may_have_renamed(old_file: io.File?)  // The file that it replaces, if that could be opened.
  | renamed

// Whether a save that has stopped with this error can't have gone in.
fn is_surely_unsaved(path: Path, progress: Progress, error: io.Error) -> Bool {
  match progress {
    :writing => true
    :renamed => false
    :may_have_renamed(old_file) => {
      if error.reason is not :other { return true }  // Any other reason comes before the rename.

      // Other runs can change the text at any time, so only the old file itself can tell.
      (old_file is some(file) and is_at(file, path)) catch _ { false }
    }
  }
}

// The search can take seconds, so the bay's own file is only replaced if it hasn't changed since.
fn replace_file(path: Path, text: Str, source: Source, edit progress: Progress) {
  // A file that can't be opened may still be saved over.
  old_file: io.File? = file_details.open_regular_file(path) catch _ { none }
  progress = :may_have_renamed(old_file)
  if source.is_in_place {
    Snapshot { bytes: source.bytes }.replace_if_unchanged(path, text)
  } else {
    io.save(path, text)
  }
}

// With no old file to look for, this makes a save's two syncs itself, to know which of them failed.
fn create_file(path: Path, text: Str, edit progress: Progress) {
  file_changes.save_by_writer(path, durable: false, out => {
    out.add(text)
    out.sync()
    progress = :may_have_renamed(none)
  })

  progress = :renamed
  io.sync_parent(path)
}
