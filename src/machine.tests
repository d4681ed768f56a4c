// Helpers for the tests that run the real main on a simulated machine, with a terminal and a disk.
import json
import extra/tui
import server/scenarios {
  HostProcess, becomes_true, main_host, read_file, start_command, wait, write_file,
}
import ./campus { Campus }

pub fn screen(app: HostProcess) -> Text {
  var pane = tui.Pane.new(80, 24, 0)
  _ = pane.push(app.terminal_output().bytes)
  pane.frame(0).text()
}

// Types the keys, and waits for the screen to show the text.
pub fn press(app: HostProcess, keys: Str, expected: Str) {
  app.type_text(keys)
  expect becomes_true(2s, () => screen(app).contains(expected))
}

pub fn open_editor(arguments: Str = "campus.json") -> HostProcess {
  app = start_command(arguments, has_terminal: true)
  press(app, "", "Campus")
  app
}

pub fn open_campus(drawn: Campus, file: Str = "campus.json") -> HostProcess {
  write_file(file, json.encode(drawn))
  open_editor(file)
}

pub fn rename(app: HostProcess, name: Str, new_name: Str) {
  while not screen(app).contains("  {name} (") {
    app.type_text("]")
    wait(10ms)
  }

  press(app, "n\x15{new_name}\r", "  {new_name} (")
}

// The ways to ask the program to stop.
pub type Stop = q | ctrl_c | hup | term | int | quit

pub fn ask_to_stop(app: HostProcess, stop: Stop) {
  match stop {
    :q => app.type_text("q")
    :ctrl_c => app.type_text("\x03")
    :hup => app.signal(:hup)
    :term => app.signal(:term)
    :int => app.signal(:int)
    :quit => app.signal(:quit)
  }
}

pub fn saved_names(file: Str = "campus.json") -> List<Text> {
  text = read_file(file) else return []
  json.decode<Campus>(text).places.map(place => place.name)
}

pub fn has_names(file: Str, names: [Str]) -> Bool { names.all(name => saved_names(file).has(name)) }

pub fn files_in_maps() -> List<Text> {
  paths = main_host().edit_disk(disk => disk.files.keys())
  paths.filter_map(path => "{try path.strip_prefix("maps/")}").sorted()
}

pub fn last_words(app: HostProcess) -> Text { "{app.stderr().trim()}" }

pub const cannot_save = "campus-map: can't save the campus, so it's printed above: "
