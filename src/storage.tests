import file_details
import sim
import system { FakeDisk }
import ./campus { Edition, Pin }
import ./fixtures { example_file, one_building }
import ./generated { Seed, Small, random_campus }
import ./geometry { Cell, Scale }

with Fs, Disk, FileInfo, FileControl = FakeDisk.new()

const path: Path = "campus.json"

test "all of a campus comes back from its file" (seed: Seed, scale: Scale, pin_count: Small) {
  var drawn = random_campus(seed, scale, pin_count)
  drawn.places[0].name = `"Zoë's" \\ 図書館`
  drawn.editions.push(Edition { name: "Poster", crop: campus.ground })
  (drawn.editions[0].has_directory, drawn.editions[0].directory_columns) =
    (seed % 2 == 0, 1 + seed % 9)
  drawn.editions[1].pins[1] = Pin { at: Cell { x: -1200, y: 1199 }, lines: 3 }
  drawn.editions[seed % 2].star = Cell { x: seed % 1200, y: -1200 }

  var file = open(path).0
  file.save(drawn)
  expect open(path).1 == drawn
}

test "a file from before there were directories opens with them off" {
  io.save(path, `{"editions":[{"name":"Card","crop":{"left":0,"top":0,"right":9,"bottom":9}}]}`)
  edition = open(path).1.editions[0]
  expect not edition.has_directory and edition.directory_columns == 2
}

test "a file from before there were stars opens with none" {
  io.save(path, example_file)
  expect open(path).1.editions.map(edition => edition.star) == [none, none]
}

test "someone else's save is never overwritten, however often ours is tried" {
  var ours = open(path).0
  if each(false, true) { ours.save(one_building("Art")) }
  var theirs = open(path).0
  theirs.save(one_building("Gym"))

  for _ in 0..2 {
    expect ours.save(one_building("Pool")) fails ChangedElsewhere {}
  }

  expect open(path).1 == one_building("Gym")
}

test "someone else's save isn't overwritten even if it goes back to an earlier one of ours" {
  var ours = open(path).0
  for name in ["Art", "Gym"] { ours.save(one_building(name)) }
  var theirs = open(path).0
  theirs.save(one_building("Art"))
  expect ours.save(one_building("Pool")) fails ChangedElsewhere {}
}

test "after a save that may have failed, the next one isn't taken for someone else's" {
  var file = open(path).0
  file.save(one_building("Art"))
  simulate(() => file.save(one_building("Gym")) catch io.Error(_) {})
  file.save(one_building("Pool"))
  expect open(path).1 == one_building("Pool")

  // Now that a save has succeeded, what the failed one tried to write is no longer ours.
  var theirs = open(path).0
  theirs.save(one_building("Gym"))
  expect file.save(one_building("Art")) fails ChangedElsewhere {}
}

test "a file that can't be read isn't taken for an empty campus" {
  io.make_folders(path)
  expect open(path) fails io.Error { .. }
}

test "a rescue file takes the first name that nothing has, and then keeps it" {
  io.make_folders("maps/2027-unsaved.json")
  io.save("maps/2027-unsaved-2.json", "")
  file_details.make_symlink("nowhere", "maps/2027-unsaved-3.json")
  io.save("maps/2027-unsaved-5.json", "")
  var rescue = RescueFile.new("maps", "2027")
  expect rescue.save(one_building("Art")) == "2027-unsaved-4.json"

  io.remove("maps/2027-unsaved-2.json")
  expect rescue.save(one_building("Gym")) == "2027-unsaved-4.json"
  expect open("maps/2027-unsaved-4.json").1 == one_building("Gym")
}

test "a rescue file comes back if it's deleted, and not over what takes its place" {
  var rescue = RescueFile.new("maps", "2027")
  _ = rescue.save(one_building("Art"))
  io.remove_tree("maps")
  expect rescue.save(one_building("Art")) == "2027-unsaved.json"
  expect open("maps/2027-unsaved.json").1 == one_building("Art")

  io.remove("maps/2027-unsaved.json")
  if each(false, true) {
    io.make_folders("maps/2027-unsaved.json")
  } else {
    file_details.make_symlink("nowhere", "maps/2027-unsaved.json")
  }

  expect rescue.save(one_building("Art")) == "2027-unsaved-2.json"
}

test "a run has one rescue file, however many tries fail" {
  var rescue = RescueFile.new("maps", "2027")
  simulate(
    () => for name in ["Art", "Gym"] {
      _ = rescue.save(one_building(name)) catch _ {}
    }
  )
  expect rescue.save(one_building("Art")) == "2027-unsaved.json"

  Disk.restart(Sim.below(9))
  expect open("maps/2027-unsaved.json").1 == one_building("Art")
}

test "a run goes back to its rescue file when the folder can be written again" {
  var rescue = RescueFile.new("maps", "2027")
  _ = rescue.save(one_building("Art"))
  file_details.chmod("maps", 0o555)
  expect rescue.save(one_building("Gym")) fails io.Error { reason: :denied, .. }
  file_details.chmod("maps", 0o755)
  expect rescue.save(one_building("Gym")) == "2027-unsaved.json"
}
