// These tests run the real main on a simulated machine, with a terminal and a disk.
import file_details
import sim
import server/scenarios {
  HostProcess, power_loss, read_file, read_file_bytes, run_command, set_disk_fault, main_host,
  remove_file, wait, write_file,
}
import ./fixtures { example_file, gym_and_pool }
import ./machine {
  Stop, ask_to_stop, cannot_save, files_in_maps, has_names, last_words, open_campus, open_editor,
  press, rename, saved_names, screen,
}
import ./typing { gym }

// Runs a scene on a simulated machine, where it can start the program. machine.tests has the
// helpers for that.
pub fn on_machine(scene: fn()) { scenarios.run(main, autostart: false, scene) }

test "a campus is saved however the program is left, and comes back" with scenarios {
  (keys, exit_code) = each(("q", 0), ("\x03", 130))
  on_machine(() => {
    first = open_editor()
    first.type_text(gym + keys)
    expect first.wait_for_exit(2s) == exit_code
    press(open_editor(), "", "║  Gym  ║")
  })
}

test "a signal doesn't lose the last change" with scenarios {
  on_machine(() => {
    app = open_editor()
    press(app, gym, "║  Gym  ║")
    app.signal(each(:term, :hup))
    expect app.wait_for_exit(6s) is not none and saved_names() == ["Gym"]
  })
}

// A disk that hangs freezes the program as a long layout does: in an export, or else in a save.
test "a change is kept however long the program is frozen, and however it's asked to stop"
    with scenarios {
  (hung, keys) = each(("maps", "e"), ("campus.json", ""))
  stops = [each(Stop.all), each(Stop.all)]
  on_machine(() => {
    write_file("maps/campus-card.txt", "last week's map")
    app = open_campus(gym_and_pool())
    set_disk_fault(:stalled(hung))
    app.type_text("]n\x15Zed\r{keys}")
    wait(10ms)
    for stop in stops {
      ask_to_stop(app, stop)
      wait(1s)
    }

    wait(1h)
    set_disk_fault(:ok)
    expect app.wait_for_exit(2s) is not none
    expect saved_names() == ["Zed", "Pool"] and read_file("maps/campus-unsaved.json") is none
  })
}

test "a change is safe from a power cut within a second" with scenarios {
  on_machine(() => {
    press(open_editor(), gym, "║  Gym  ║")
    wait(1s)
    power_loss()
    expect saved_names() == ["Gym"]
  })
}

test "whatever fails during a save, the file has the old campus or the new one" with scenarios {
  on_machine(() => {
    app = open_editor()
    press(app, gym, "║  Gym  ║")
    wait(1s)

    // Otherwise the simulator may pause a healthy save for longer than this test waits.
    sim.set_max_delay(20ms)
    simulate(() => {
      app.type_text("nnasium\r")
      wait(1s)
    })

    // If the program is still running, it has had time to try again.
    wait(1s)
    expect saved_names() == ["Gymnasium"]
      or (app.exit_code() is not none and saved_names() == ["Gym"])
  })
}

test "of two windows that change one file at once, one saves and the other says that it can't"
    with scenarios {
  on_machine(() => {
    (first, second) = (open_editor(), open_editor())
    first.type_text(gym)
    second.type_text("bLJ\rArt\r")
    wait(2s)
    (loser, lost_name) = if saved_names() == ["Gym"] { (second, "Art") } else { (first, "Gym") }
    press(loser, "", "NOT SAVED: the file was changed by someone else")
    loser.type_text("q")
    expect loser.wait_for_exit(2s) == 1 and loser.stdout().contains("\"name\":\"{lost_name}\"")
    expect saved_names() == [if lost_name == "Art" { "Gym" } else { "Art" }]
  })
}

// Opens the example in two windows, renames a building in each, and returns the one that can't
// save.
fn second_window(options: Str = "") -> HostProcess {
  write_file("2027.json", example_file)
  (first, second) = (open_editor("2027.json"), open_editor("2027.json{options}"))
  rename(first, "Gym", "Arena")
  wait(1s)
  rename(second, "Chapel", "Hall")
  press(second, "", "NOT SAVED")
  second
}

test "work that can't be saved is in a rescue file, even if the terminal is closed at once"
    with scenarios {
  is_name_taken = each(false, true)
  rescue = if is_name_taken { "2027-unsaved-2.json" } else { "2027-unsaved.json" }
  on_machine(() => {
    if is_name_taken { write_file("maps/2027-unsaved.json", "last week's work") }
    app = second_window()
    expect screen(app).lines().any(line => line.starts_with("NOT SAVED") and line.contains(rescue))
    rename(app, "Bookstore", "Shop")
    app.signal(:hup)
    expect app.wait_for_exit(6s) is not none

    expect has_names("2027.json", ["Arena", "Chapel", "Bookstore"])
    expect has_names("maps/{rescue}", ["Gym", "Hall", "Shop"])
    if is_name_taken {
      expect read_file("maps/2027-unsaved.json") == "last week's work"
      expect files_in_maps() == [rescue, "2027-unsaved.json"]
    } else {
      expect files_in_maps() == [rescue]
    }

    press(open_editor("maps/{rescue}"), "", "Old Main")
  })
}

test "if no rescue file can be written either, it says so, and prints the campus" with scenarios {
  on_machine(() => {
    write_file("plain", "This is a file, and not a folder.")
    app = second_window(" --out plain")
    press(app, "", "someone else. No rescue file could be written")
    app.type_text("q")
    expect app.wait_for_exit(2s) == 1 and app.stdout().contains(`"name":"Hall"`)
    expect last_words(app) == "{cannot_save}the file was changed by someone else"
  })
}

test "the last message names the rescue file only if that is up to date" with scenarios {
  (fills_up, goes_on) = (each(false, true), each(false, true))
  on_machine(() => {
    app = second_window(" --out print")
    if fills_up { set_disk_fault(:full, optional: true) }
    if goes_on { rename(app, "Bookstore", "Shop") }
    app.type_text("q")
    expect app.wait_for_exit(2s) == 1 and app.stdout().contains(`"name":"Hall"`)

    is_up_to_date = not (fills_up and goes_on)
    rescued = if is_up_to_date { ". Rescued as 2027-unsaved.json in print." } else { "" }
    expect last_words(app) == "{cannot_save}the file was changed by someone else{rescued}"
    expect saved_names("print/2027-unsaved.json").has("Shop") == (goes_on and not fills_up)
  })
}

test "a rescue file that is changed in another window is left to that one" with scenarios {
  on_machine(() => {
    app = second_window()
    other = open_editor("maps/2027-unsaved.json")
    rename(other, "Hall", "Temple")
    press(app, "", "Rescued as 2027-unsaved-2.json")
    power_loss()
    expect has_names("maps/2027-unsaved.json", ["Temple"])
    expect has_names("maps/2027-unsaved-2.json", ["Hall"])
  })
}

test "a rescue file is left as it is once saves work again" with scenarios {
  on_machine(() => {
    app = open_editor()
    write_file("campus.json", "someone else's")
    press(app, gym, "Rescued as campus-unsaved.json")
    remove_file("campus.json")
    app.type_text("nnasium\rq")
    expect app.wait_for_exit(2s) == 0 and saved_names() == ["Gymnasium"]
    expect saved_names("maps/campus-unsaved.json") == ["Gym"]
  })
}

test "a run whose saves work writes no rescue file, even if it's closed during one" with scenarios {
  delay = Duration.from_ms(each(0..10) * 100)
  on_machine(() => {
    app = open_editor()
    set_disk_fault(:slow(300ms))
    press(app, gym, "║  Gym  ║")
    wait(delay)
    app.signal(:hup)
    expect app.wait_for_exit(6s) is not none and saved_names() == ["Gym"]
    expect not main_host().edit_disk(disk => disk.is_folder("maps"))
  })
}

test "work is rescued if another window has stopped in the middle of a save" with scenarios {
  on_machine(() => {
    (stopped, app) = (open_editor(), open_editor())
    set_disk_fault(:slow(1s))
    press(stopped, "bLJ\rArt\r", "║  Art  ║")
    wait(500ms)
    stopped.signal(:stop)
    set_disk_fault(:ok)

    press(app, gym, "║  Gym  ║")
    app.signal(:hup)
    expect app.wait_for_exit(6s) is not none
    expect saved_names("maps/campus-unsaved.json") == ["Gym"]
  })
}

// Opens a copy of the example as c.json.
fn open_example() -> HostProcess {
  write_file("c.json", example_file)
  open_editor("c.json")
}

fn with_zed_saved() -> HostProcess {
  app = open_example()
  rename(app, "Old Main", "Zed")
  wait(1s)
  expect has_names("c.json", ["Zed"])
  app
}

test "saved work is rescued at the end if its file has been replaced" with scenarios {
  stop = each(Stop.q, Stop.hup)
  on_machine(() => {
    app = with_zed_saved()
    write_file("c.json", example_file)
    ask_to_stop(app, stop)
    expect app.wait_for_exit(2s) == if stop is :q { 1 } else { 129 }
    expect read_file_bytes("c.json") is some(bytes) and bytes == example_file
    expect has_names("maps/c-unsaved.json", ["Zed"]) and app.stdout().contains(`"name":"Zed"`)
    expect last_words(app)
      == "{cannot_save}the file was changed by someone else. Rescued as c-unsaved.json in maps."
  })
}

test "saved work is written again at the end if its file has been deleted" with scenarios {
  on_machine(() => {
    app = with_zed_saved()
    remove_file("c.json")
    app.type_text("q")
    expect app.wait_for_exit(2s) == 0 and has_names("c.json", ["Zed"])
    expect files_in_maps().is_empty()
  })
}

test "a run that changed nothing saves nothing, whatever became of its file" with scenarios {
  contents: Text? = each(none, "someone else's")
  on_machine(() => {
    app = open_example()
    if contents is some(text) { write_file("c.json", text) } else { remove_file("c.json") }
    app.type_text("q")
    expect app.wait_for_exit(2s) == 0 and read_file("c.json") == contents
    expect files_in_maps().is_empty()
  })
}

test "a file that still has the work needn't be writable at the end" with scenarios {
  on_machine(() => {
    app = with_zed_saved()
    main_host().run_function(() => file_details.chmod("c.json", 0o444))
    app.type_text("q")
    expect app.wait_for_exit(2s) == 0 and files_in_maps().is_empty()
  })
}

type SharedFile = campus | first_rescue | second_rescue

table SharedFile.path(self) -> Str {
  :campus        => "campus.json"
  :first_rescue  => "maps/campus-unsaved.json"
  :second_rescue => "maps/campus-unsaved-2.json"
}

// What can happen to a campus that is open in two windows.
type Step =
  | draw(in_first: Bool)
  | someone_writes(SharedFile)
  | someone_deletes(SharedFile)
  | someone_protects(SharedFile)
  | draw_on_full_disk(in_first: Bool)

// Draws one more building, and adds its name to those of the window.
fn draw(app: HostProcess, edit names: List<Text>, name: Str) {
  press(app, "Lb\r{name}\r", "  {name} (")
  names.push(name)
}

fn is_in_some_file(names: [Text]) -> Bool {
  files = files_in_maps().map(name => "maps/{name}") + ["campus.json"]
  files.any(file => file.ends_with(".json") and saved_names(file) == names)
}

test "whatever happens to the files, no window's work is lost and nobody's file is replaced" (
  steps: [Step?; 8],
  stops: [Stop; 2],
) with scenarios {
  draws_at_the_end = each(true, false)
  on_machine(() => {
    apps = [open_editor(), open_editor()]
    var work = [List<Text>(), List<Text>()], theirs = Map<Text, Text>()
    for index, step in steps {
      match step else continue {
        :draw(in_first) | :draw_on_full_disk(in_first) => {
          window = if in_first { 0 } else { 1 }
          if step is some(:draw_on_full_disk(_)) { set_disk_fault(:full, optional: true) }
          draw(apps[window], edit work[window], "Hall {index}")
          wait(400ms)
          set_disk_fault(:ok)
          wait(400ms)
          expect is_in_some_file(work[window])
        }
        :someone_writes(file) => {
          theirs[file.path()] = "\{}" + " ".repeat(index)
          write_file(file.path(), "\{}" + " ".repeat(index))
        }
        :someone_deletes(file) => {
          _ = theirs.swap_remove(file.path())
          remove_file(file.path())
        }
        :someone_protects(file) => if read_file(file.path()) is not none {
          main_host().run_function(() => file_details.chmod(system.any_path(file.path()), 0o444))
        }
      }
    }

    for window, app in apps {
      if draws_at_the_end { draw(app, edit work[window], "Last {window}") }
      ask_to_stop(app, stops[window])
    }

    expect apps.all(app => app.wait_for_exit(6s) is not none)
    expect work.all(names => names.is_empty() or is_in_some_file(names))
    expect theirs.all((path, text) => read_file(path) == text)
  })
}

test "a full disk is reported, and the save is tried again" with scenarios {
  on_machine(() => {
    app = open_editor()
    set_disk_fault(:full)
    press(app, gym, "NOT SAVED")
    set_disk_fault(:ok)
    wait(1s)
    expect saved_names() == ["Gym"] and not screen(app).contains("NOT SAVED")
  })
}

test "a file that isn't a valid campus is refused, and left alone" with scenarios {
  hut = `{"id":1,"name":"Hut","footprint":[{"left":0,"top":0,"right":0,"bottom":0}]}`
  card = `"name":"Card","crop":{"left":0,"top":0,"right":9,"bottom":9}`
  (contents, message) = each(
    ("shopping list", "isn't a campus"),
    (`{"trees":[]}`, "isn't a campus"),
    ("\{\"editions\":[\{{card},\"scale\":0}]}", "isn't a campus"),
    ("\{\"places\":[{hut},{hut}]}", "Two places have the id 1."),
    (
      "\{\"places\":[{hut.replace(`"right":0`, `"right":9223372036854775807`)}]}",
      "edge of the ground",
    ),
    (
      "\{\"editions\":[\{{card},\"pins\":[[7,\{\"at\":\{\"x\":0,\"y\":0}}]]}]}",
      "Card has a pin for a place",
    ),
  )
  on_machine(() => {
    write_file("campus.json", contents)
    result = run_command("campus.json")
    expect result.exit_code == 1 and result.stderr.contains(message)
    expect read_file("campus.json") == contents
  })
}

test "it says so if there's no terminal, and makes no file" with scenarios {
  on_machine(() => {
    result = run_command("campus.json")
    expect result.exit_code == 1 and result.stderr.contains("can't use the terminal")
    expect read_file("campus.json") is none
  })
}
