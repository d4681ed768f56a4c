// When the campus file is saved, and checked again at the end, on a simulated machine.
import file_details
import sim
import server/scenarios {
  HostProcess, main_host, power_loss, read_file, read_file_bytes, remove_file, set_disk_fault, wait,
  write_file,
}
import ./fixtures { example_file }
import ./machine {
  Stop, ask_to_stop, cannot_save, files_in_maps, has_names, last_words, open_editor, press, rename,
  saved_names, screen,
}
import ./main { on_machine }
import ./typing { gym }

// Opens a copy of the example as c.json.
fn open_example() -> HostProcess {
  write_file("c.json", example_file)
  open_editor("c.json")
}

fn with_zed_saved() -> HostProcess {
  app = open_example()
  rename(app, "Old Main", "Zed")
  wait(1s)
  expect has_names("c.json", ["Zed"])
  app
}

test "a change is safe from a power cut within a second" with scenarios {
  on_machine(() => {
    press(open_editor(), gym, "║  Gym  ║")
    wait(1s)
    power_loss()
    expect saved_names() == ["Gym"]
  })
}

test "whatever fails during a save, the file has the old campus or the new one" with scenarios {
  on_machine(() => {
    app = open_editor()
    press(app, gym, "║  Gym  ║")
    wait(1s)

    // Otherwise the simulator may pause a healthy save for longer than this test waits.
    sim.set_max_delay(20ms)
    simulate(() => {
      app.type_text("nnasium\r")
      wait(1s)
    })

    // If the program is still running, it has had time to try again.
    wait(1s)
    expect saved_names() == ["Gymnasium"]
      or (app.exit_code() is not none and saved_names() == ["Gym"])
  })
}

test "a full disk is reported, and the save is tried again" with scenarios {
  on_machine(() => {
    app = open_editor()
    set_disk_fault(:full)
    press(app, gym, "NOT SAVED")
    set_disk_fault(:ok)
    wait(1s)
    expect saved_names() == ["Gym"] and not screen(app).contains("NOT SAVED")
  })
}

test "of two windows that change one file at once, one saves and the other says that it can't"
    with scenarios {
  on_machine(() => {
    (first, second) = (open_editor(), open_editor())
    first.type_text(gym)
    second.type_text("bLJ\rArt\r")
    wait(2s)
    (loser, lost_name) = if saved_names() == ["Gym"] { (second, "Art") } else { (first, "Gym") }
    press(loser, "", "NOT SAVED: the file was changed by someone else")
    loser.type_text("q")
    expect loser.wait_for_exit(2s) == 1 and loser.stdout().contains("\"name\":\"{lost_name}\"")
    expect saved_names() == [if lost_name == "Art" { "Gym" } else { "Art" }]
  })
}

test "saved work is rescued at the end if its file has been replaced" with scenarios {
  stop = each(Stop.q, Stop.hup)
  on_machine(() => {
    app = with_zed_saved()
    write_file("c.json", example_file)
    ask_to_stop(app, stop)
    expect app.wait_for_exit(2s) == if stop is :q { 1 } else { 129 }
    expect read_file_bytes("c.json") is some(bytes) and bytes == example_file
    expect has_names("maps/c-unsaved.json", ["Zed"]) and app.stdout().contains(`"name":"Zed"`)
    expect last_words(app)
      == "{cannot_save}the file was changed by someone else. Rescued as c-unsaved.json in maps."
  })
}

test "saved work is written again at the end if its file has been deleted" with scenarios {
  on_machine(() => {
    app = with_zed_saved()
    remove_file("c.json")
    app.type_text("q")
    expect app.wait_for_exit(2s) == 0 and has_names("c.json", ["Zed"])
    expect files_in_maps().is_empty()
  })
}

test "a run that changed nothing saves nothing, whatever became of its file" with scenarios {
  contents: Text? = each(none, "someone else's")
  on_machine(() => {
    app = open_example()
    if contents is some(text) { write_file("c.json", text) } else { remove_file("c.json") }
    app.type_text("q")
    expect app.wait_for_exit(2s) == 0 and read_file("c.json") == contents
    expect files_in_maps().is_empty()
  })
}

test "a file that still has the work needn't be writable at the end" with scenarios {
  on_machine(() => {
    app = with_zed_saved()
    main_host().run_function(() => file_details.chmod("c.json", 0o444))
    app.type_text("q")
    expect app.wait_for_exit(2s) == 0 and files_in_maps().is_empty()
  })
}
