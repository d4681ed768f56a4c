// The files that editions are exported to.
import io
import ./campus { Campus, Edition }
import ./layout { lay_out }
import ./names
import ./text_map

// `prefix` comes from the campus file's name, so that one year's maps don't replace another's.
pub data Destination { folder: Path, prefix: Text }

// What the user should look at, counted over all the editions.
pub data Warnings { unplaced: Int = 0, without_pointer: Int = 0 }

// Writes a file for each edition.
pub fn export_all(drawn: Campus, to: Destination) -> Warnings {
  // Each file is the text of its edition's own layout, pins and all, and no edition is left out.
  claim before io.save(path, text, _) {
    io.save.calls.size < drawn.editions.size
      and is_export_of(drawn, drawn.editions[io.save.calls.size], to, path, text)
  }

  claim if succeeds {
    io.save.calls.size == drawn.editions.size and io.save never failed
  }

  claim never uses files except [io.make_folders, io.save]

  io.make_folders(to.folder)
  var warnings = Warnings {}
  for edition in drawn.editions {
    page = lay_out(drawn, edition)
    io.save(to.path(edition), text_map.render(edition.name, page))
    warnings.unplaced += page.unplaced().size
    warnings.without_pointer += page.count_without_pointer()
  }

  warnings
}

spec fn is_export_of(
  drawn: Campus,
  edition: Edition,
  to: Destination,
  path: Path,
  text: [u8],
) -> Bool {
  identical(path, to.path(edition))
    and text == text_map.render(edition.name, lay_out(drawn, edition)).bytes
}

fn Destination.path(self, edition: Edition) -> Path { "{@folder}/{@file_name(edition)}" }

pub fn Destination.file_name(self, edition: Edition) -> Text {
  "{@prefix}-{names.slug(edition.name)}.txt"
}
