// How the program starts and ends.
import server/scenarios { read_file, run_command, set_disk_fault, wait, write_file }
import ./fixtures { gym_and_pool }
import ./machine { Stop, ask_to_stop, open_campus, open_editor, press, saved_names }
import ./typing { gym }

// Runs a scene on a simulated machine, where it can start the real main with the helpers of
// machine.tests. This one is here because only this file can name main.
pub fn on_machine(scene: fn()) { scenarios.run(main, autostart: false, scene) }

test "a campus is saved however the program is left, and comes back" with scenarios {
  (keys, exit_code) = each(("q", 0), ("\x03", 130))
  on_machine(() => {
    first = open_editor()
    first.type_text(gym + keys)
    expect first.wait_for_exit(2s) == exit_code
    press(open_editor(), "", "║  Gym  ║")
  })
}

test "a signal doesn't lose the last change" with scenarios {
  on_machine(() => {
    app = open_editor()
    press(app, gym, "║  Gym  ║")
    app.signal(each(:term, :hup))
    expect app.wait_for_exit(6s) is not none and saved_names() == ["Gym"]
  })
}

// A disk that hangs freezes the program as a long layout does: in an export, or else in a save.
test "a change is kept however long the program is frozen, and however it's asked to stop"
    with scenarios {
  (hung, keys) = each(("maps", "e"), ("campus.json", ""))
  stops = [each(Stop.all), each(Stop.all)]
  on_machine(() => {
    write_file("maps/campus-card.txt", "last week's map")
    app = open_campus(gym_and_pool())
    set_disk_fault(:stalled(hung))
    app.type_text("]n\x15Zed\r{keys}")
    wait(10ms)
    for stop in stops {
      ask_to_stop(app, stop)
      wait(1s)
    }

    wait(1h)
    set_disk_fault(:ok)
    expect app.wait_for_exit(2s) is not none
    expect saved_names() == ["Zed", "Pool"] and read_file("maps/campus-unsaved.json") is none
  })
}

test "a file that isn't a valid campus is refused, and left alone" with scenarios {
  hut = `{"id":1,"name":"Hut","footprint":[{"left":0,"top":0,"right":0,"bottom":0}]}`
  card = `"name":"Card","crop":{"left":0,"top":0,"right":9,"bottom":9}`
  (contents, message) = each(
    ("shopping list", "isn't a campus"),
    (`{"trees":[]}`, "isn't a campus"),
    ("\{\"editions\":[\{{card},\"scale\":0}]}", "isn't a campus"),
    ("\{\"places\":[{hut},{hut}]}", "Two places have the id 1."),
    (
      "\{\"places\":[{hut.replace(`"right":0`, `"right":9223372036854775807`)}]}",
      "edge of the ground",
    ),
    (
      "\{\"editions\":[\{{card},\"pins\":[[7,\{\"at\":\{\"x\":0,\"y\":0}}]]}]}",
      "Card has a pin for a place",
    ),
  )
  on_machine(() => {
    write_file("campus.json", contents)
    result = run_command("campus.json")
    expect result.exit_code == 1 and result.stderr.contains(message)
    expect read_file("campus.json") == contents
  })
}

test "with no terminal, the program says so and makes no file" with scenarios {
  on_machine(() => {
    result = run_command("campus.json")
    expect result.exit_code == 1 and result.stderr.contains("can't use the terminal")
    expect read_file("campus.json") is none
  })
}
