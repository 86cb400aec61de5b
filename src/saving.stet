// Puts the bay that's left into the file that --save names.
import file_changes { Snapshot }
import io

// `original` is what this run read from the same file, if it's the bay's own. The search can take
// seconds, so that file is only replaced if nobody has changed it since.
pub fn save(path: Path, text: Str, original: [u8]?) {
  if original is some(bytes) {
    Snapshot { bytes: copy bytes }.replace_if_unchanged(path, text)
  } else {
    io.save(path, text)
  }
}
