// The file that a campus is kept in, and the one that stands in when that can't be saved.
import io
import json
import ./campus { Campus }

// A window that has stopped in the middle of a save keeps its turn, and mustn't hold up a rescue.
const max_wait_for_turn = 1s

pub type CampusFile {
  path: Path,
  // What this program last read or wrote, or none if there was no file.
  known: List<u8>?,
  // What the saves since then tried to write. A save that fails may still have replaced the file.
  attempts: Set<List<u8>> = Set(),
}

pub data ChangedElsewhere {}

// A missing file is an empty campus. A damaged one fails, and is left as it is.
pub fn open(path: Path) -> (CampusFile, Campus) {
  claim never uses files except [files.read]
  claim if succeeds { result.1.is_unambiguous() }

  bytes = io.read(path) catch io.Error { reason: :missing, .. } {
    return (CampusFile { path, known: none }, Campus {})
  }

  drawn = json.decode_saved<Campus>(bytes)
  drawn.validate()
  (CampusFile { path, known: bytes }, drawn)
}

fn encode(drawn: Campus) -> List<u8> { copy "{json.pretty(json.encode(drawn))}\n".bytes }

// Fails with ChangedElsewhere, and writes nothing, if someone else has saved the file meanwhile.
pub fn CampusFile.save(edit self, drawn: Campus) {
  // io.update replaces a file whole or not at all, and takes turns with other windows.
  claim never uses files except [io.update]
  claim if succeeds { io.update returned _ }

  @write(encode(drawn))
}

fn CampusFile.write(edit self, bytes: [u8]) {
  io.update(@path, wait: max_wait_for_turn, found => {
    if found is some(contents) and not @is_ours(contents) { fail ChangedElsewhere {} }
    copy bytes
  }) catch io.Error(error) {
    @attempts.add(bytes)
    fail error
  }

  @known = bytes
  @attempts.clear()
}

fn CampusFile.is_ours(self, contents: [u8]) -> Bool {
  (@known is some(known) and known == contents) or @attempts.has(contents)
}

// Whether this campus is what was last saved, and is still in the file.
pub fn CampusFile.holds(self, drawn: Campus) -> Bool {
  claim never uses files except [files.read]

  not @needs_writing(encode(drawn))
}

// Whether it would take a write to be sure that these bytes are in the file, and on the disk.
fn CampusFile.needs_writing(self, bytes: [u8]) -> Bool {
  // A save that failed may have left them in the file, but not yet on the disk.
  if not @attempts.is_empty() { return true }

  // They aren't what this program last read or wrote.
  if not (@known is some(known) and known == bytes) { return true }

  // Someone else may have changed the file since then, or deleted it, or made it unreadable.
  (io.read(@path) catch _ { return true }) != bytes
}

// One run's rescue file. It has no name until it's first needed.
pub type RescueFile { folder: Path, prefix: Text, own: (Text, CampusFile)? = none }

pub fn RescueFile.new(take folder: Path, take prefix: Text) -> RescueFile {
  RescueFile { folder, prefix }
}

// Returns the name of the file, in the folder, that now has the campus. That's the one from last
// time, unless someone else has taken it over, and then it's the first name that is free.
pub fn RescueFile.save(edit self, drawn: Campus) -> Text {
  // Nothing is removed, and a file is only ever replaced whole.
  claim never uses files except [files.read, io.make_folders, io.update]

  bytes = encode(drawn)
  if @own is some((name, file)) and not file.needs_writing(bytes) { return name }
  io.make_folders(@folder)
  if edit @own is some((name, file)) and file.write_unless_taken(bytes) { return name }

  var number = 0
  loop {
    number += 1
    name = "{@prefix}-unsaved{if number == 1 { "" } else { "-{number}" }}.json"
    var file = CampusFile { path: "{@folder}/{name}", known: none }
    if io.exists(file.path) { continue }
    file.write(bytes) catch failure {
      io.Error(error) = failure else continue

      // The file may have been made all the same, and then the next try mustn't make another.
      if error.reason is not :denied { @own = (name, file) }
      fail error
    }

    @own = (name, file)
    return name
  }
}

// Returns false if someone has changed the file, protected it or put something else in its place.
fn CampusFile.write_unless_taken(edit self, bytes: [u8]) -> Bool {
  @write(bytes) catch failure {
    if failure is io.Error(error) and error.reason is not :denied | :is_folder | :not_file | :link {
      fail error
    }

    return false
  }

  true
}
