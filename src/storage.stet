// The file that a campus is kept in.
import io
import json
import ./campus { Campus }

pub type CampusFile {
  path: Path,
  // What this program last read or wrote, or none if there was no file.
  known: List<u8>?,
  // What the saves since then tried to write. A save that fails may still have replaced the file.
  attempts: Set<List<u8>> = Set(),
}

pub data ChangedElsewhere {}

// A missing file is an empty campus. A damaged one fails, and is left as it is.
pub fn open(path: Path) -> (CampusFile, Campus) {
  claim never uses files except [files.read]
  claim if succeeds { result.1.is_unambiguous() }

  bytes = io.read(path) catch io.Error { reason: :missing, .. } {
    return (CampusFile { path, known: none }, Campus {})
  }

  drawn = json.decode_saved<Campus>(bytes)
  drawn.validate()
  (CampusFile { path, known: bytes }, drawn)
}

// Fails with ChangedElsewhere, and writes nothing, if someone else has saved the file meanwhile.
pub fn CampusFile.save(edit self, drawn: Campus) {
  // io.update replaces a file whole or not at all, and takes turns with other windows.
  claim never uses files except [io.update]
  claim if succeeds { io.update returned _ }

  bytes = copy "{json.pretty(json.encode(drawn))}\n".bytes
  io.update(@path, found => {
    if found is some(contents) and not @is_ours(contents) { fail ChangedElsewhere {} }
    copy bytes
  }) catch io.Error(error) {
    @attempts.add(bytes)
    fail error
  }

  @known = bytes
  @attempts.clear()
}

fn CampusFile.is_ours(self, contents: [u8]) -> Bool {
  (@known is some(known) and known == contents) or @attempts.has(contents)
}
