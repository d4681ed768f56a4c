// What becomes of work that can't be saved in its own file, on a simulated machine.
import file_details
import system
import server/scenarios {
  HostProcess, main_host, power_loss, read_file, remove_file, set_disk_fault, wait, write_file,
}
import ./fixtures { example_file }
import ./machine {
  Stop, ask_to_stop, cannot_save, files_in_maps, has_names, last_words, open_editor, press, rename,
  saved_names, screen,
}
import ./main { on_machine }
import ./typing { gym }

type SharedFile = campus | first_rescue | second_rescue

table SharedFile.path(self) -> Str {
  :campus        => "campus.json"
  :first_rescue  => "maps/campus-unsaved.json"
  :second_rescue => "maps/campus-unsaved-2.json"
}

// What can happen to a campus that is open in two windows.
type Step =
  | draw(in_first: Bool)
  | someone_writes(SharedFile)
  | someone_deletes(SharedFile)
  | someone_protects(SharedFile)
  | draw_on_full_disk(in_first: Bool)

// Opens the example in two windows, renames a building in each, and returns the one that can't
// save.
fn second_window(options: Str = "") -> HostProcess {
  write_file("2027.json", example_file)
  (first, second) = (open_editor("2027.json"), open_editor("2027.json{options}"))
  rename(first, "Gym", "Arena")
  wait(1s)
  rename(second, "Chapel", "Hall")
  press(second, "", "NOT SAVED")
  second
}

// Draws one more building, and adds its name to those of the window.
fn draw(app: HostProcess, edit names: List<Text>, name: Str) {
  press(app, "Lb\r{name}\r", "  {name} (")
  names.push(name)
}

fn is_in_some_file(names: [Text]) -> Bool {
  files = files_in_maps().map(name => "maps/{name}") + ["campus.json"]
  files.any(file => file.ends_with(".json") and saved_names(file) == names)
}

test "work that can't be saved is in a rescue file, even if the terminal is closed at once"
    with scenarios {
  is_name_taken = each(false, true)
  rescue = if is_name_taken { "2027-unsaved-2.json" } else { "2027-unsaved.json" }
  on_machine(() => {
    if is_name_taken { write_file("maps/2027-unsaved.json", "last week's work") }
    app = second_window()
    expect screen(app).lines().any(line => line.starts_with("NOT SAVED") and line.contains(rescue))
    rename(app, "Bookstore", "Shop")
    app.signal(:hup)
    expect app.wait_for_exit(6s) is not none

    expect has_names("2027.json", ["Arena", "Chapel", "Bookstore"])
    expect has_names("maps/{rescue}", ["Gym", "Hall", "Shop"])
    if is_name_taken {
      expect read_file("maps/2027-unsaved.json") == "last week's work"
      expect files_in_maps() == [rescue, "2027-unsaved.json"]
    } else {
      expect files_in_maps() == [rescue]
    }

    press(open_editor("maps/{rescue}"), "", "Old Main")
  })
}

test "if neither the campus nor a rescue file can be written, it's reported and printed"
    with scenarios {
  on_machine(() => {
    write_file("plain", "This is a file, and not a folder.")
    app = second_window(" --out plain")
    press(app, "", "someone else. No rescue file could be written")
    app.type_text("q")
    expect app.wait_for_exit(2s) == 1 and app.stdout().contains(`"name":"Hall"`)
    expect last_words(app) == "{cannot_save}the file was changed by someone else"
  })
}

test "the last message names the rescue file only if that is up to date" with scenarios {
  (fills_up, goes_on) = (each(false, true), each(false, true))
  on_machine(() => {
    app = second_window(" --out print")
    if fills_up { set_disk_fault(:full, optional: true) }
    if goes_on { rename(app, "Bookstore", "Shop") }
    app.type_text("q")
    expect app.wait_for_exit(2s) == 1 and app.stdout().contains(`"name":"Hall"`)

    is_up_to_date = not (fills_up and goes_on)
    rescued = if is_up_to_date { ". Rescued as 2027-unsaved.json in print." } else { "" }
    expect last_words(app) == "{cannot_save}the file was changed by someone else{rescued}"
    expect saved_names("print/2027-unsaved.json").has("Shop") == (goes_on and not fills_up)
  })
}

test "a rescue file that is changed in another window is left to that one" with scenarios {
  on_machine(() => {
    app = second_window()
    other = open_editor("maps/2027-unsaved.json")
    rename(other, "Hall", "Temple")
    press(app, "", "Rescued as 2027-unsaved-2.json")
    power_loss()
    expect has_names("maps/2027-unsaved.json", ["Temple"])
    expect has_names("maps/2027-unsaved-2.json", ["Hall"])
  })
}

test "a rescue file is left as it is once saves work again" with scenarios {
  on_machine(() => {
    app = open_editor()
    write_file("campus.json", "someone else's")
    press(app, gym, "Rescued as campus-unsaved.json")
    remove_file("campus.json")
    app.type_text("nnasium\rq")
    expect app.wait_for_exit(2s) == 0 and saved_names() == ["Gymnasium"]
    expect saved_names("maps/campus-unsaved.json") == ["Gym"]
  })
}

test "a run whose saves work writes no rescue file, even if it's closed during one" with scenarios {
  delay = Duration.from_ms(each(0..10) * 100)
  on_machine(() => {
    app = open_editor()
    set_disk_fault(:slow(300ms))
    press(app, gym, "║  Gym  ║")
    wait(delay)
    app.signal(:hup)
    expect app.wait_for_exit(6s) is not none and saved_names() == ["Gym"]
    expect not main_host().edit_disk(disk => disk.is_folder("maps"))
  })
}

test "work is rescued if another window has stopped in the middle of a save" with scenarios {
  on_machine(() => {
    (stopped, app) = (open_editor(), open_editor())
    set_disk_fault(:slow(1s))
    press(stopped, "bLJ\rArt\r", "║  Art  ║")
    wait(500ms)
    stopped.signal(:stop)
    set_disk_fault(:ok)

    press(app, gym, "║  Gym  ║")
    app.signal(:hup)
    expect app.wait_for_exit(6s) is not none
    expect saved_names("maps/campus-unsaved.json") == ["Gym"]
  })
}

test "whatever happens to the files, no window's work is lost and nobody's file is replaced" (
  steps: [Step?; 8],
  stops: [Stop; 2],
) with scenarios {
  draws_at_the_end = each(true, false)
  on_machine(() => {
    apps = [open_editor(), open_editor()]
    var work = [List<Text>(), List<Text>()], theirs = Map<Text, Text>()
    for index, step in steps {
      match step else continue {
        :draw(in_first) | :draw_on_full_disk(in_first) => {
          window = if in_first { 0 } else { 1 }
          if step is some(:draw_on_full_disk(_)) { set_disk_fault(:full, optional: true) }
          draw(apps[window], edit work[window], "Hall {index}")
          wait(400ms)
          set_disk_fault(:ok)
          wait(400ms)
          expect is_in_some_file(work[window])
        }
        :someone_writes(file) => {
          theirs[file.path()] = "\{}" + " ".repeat(index)
          write_file(file.path(), "\{}" + " ".repeat(index))
        }
        :someone_deletes(file) => {
          _ = theirs.swap_remove(file.path())
          remove_file(file.path())
        }
        :someone_protects(file) => if read_file(file.path()) is not none {
          main_host().run_function(() => file_details.chmod(system.any_path(file.path()), 0o444))
        }
      }
    }

    for window, app in apps {
      if draws_at_the_end { draw(app, edit work[window], "Last {window}") }
      ask_to_stop(app, stops[window])
    }

    expect apps.all(app => app.wait_for_exit(6s) is not none)
    expect work.all(names => names.is_empty() or is_in_some_file(names))
    expect theirs.all((path, text) => read_file(path) == text)
  })
}
