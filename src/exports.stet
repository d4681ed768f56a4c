// The files that editions are exported to.
import io
import ./campus { Campus, Edition }
import ./layout { lay_out }
import ./names
import ./text_map

// `prefix` comes from the campus file's name, so that one year's maps don't replace another's.
pub data Destination { folder: Path, prefix: Text }

// Writes a file for each edition, and returns how many places were unplaced on them altogether.
pub fn export_all(drawn: Campus, to: Destination) -> Int {
  io.make_folders(to.folder)
  var unplaced = 0
  for edition in drawn.editions {
    page = lay_out(drawn, edition)
    io.save("{to.folder}/{to.file_name(edition)}", text_map.render(edition.name, page))
    unplaced += page.unplaced().size
  }

  unplaced
}

pub fn Destination.file_name(self, edition: Edition) -> Text {
  "{@prefix}-{names.slug(edition.name)}.txt"
}
