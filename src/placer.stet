// Decides where the labels of a sheet go. It only proposes: the sheet checks each one.
part renumbering, shifting

import ./board { Board }
import ./campus { Importance }
import ./geometry { Cell, Rect }
import ./pointers { Route }
import ./sheet { Label, Sheet, line_of }
import ./spots { Position, Request }

// From the best to the worst.
const name_positions: List<Position> = [:inside, :beside, :pointed_at]
const number_positions: List<Position> = [:inside, :beside, :over_walls, :pointed_at]

// How many of the nearest labels may be asked to move, for a label that has no room.
const max_neighbors = 5
const max_neighbor_columns = 24

type Plan {
  // The sheet that is being labeled, which has only its pinned labels.
  page: read Sheet,
  board: Board,
  // There's an item for each entry of the sheet.
  labels: List<Label?>,
  // The entries in the order of the directory, if there is one.
  directory_order: [Size],
  numeric_names: Set<Int>,
  last_number: Int = 0,
  // Each entry that has been set, with the label that it had before.
  history: List<(Size, Label?)> = [],
}

// Returns a label, or none, for each entry. The places of one importance are all dealt with before
// any of the next.
pub fn propose(page: Sheet) -> List<Label?> {
  directory_order = page.directory.map(listed => listed.items.map(item => item.index)) else []
  var plan = Plan {
    page,
    board: Board.new(page),
    labels: List.filled_by(page.entries.size, _ => none),
    directory_order,
    numeric_names: Set.of(page.entries.filter_map(entry => entry.name.to_int())),
  }

  in_reading_order = List.filled_by(page.entries.size, index => index).sorted_by(index => {
    part = page.entries[index].footprint[0]
    (part.top, part.left)
  })

  plan.add_pins()
  for importance in Importance.all {
    var waiting = in_reading_order.filter(index => {
      page.entries[index].importance == importance and page.entries[index].pin is none
    })

    for position in name_positions {
      waiting.retain(index => not plan.place(index, plan.request_for(index), [position]))
    }

    waiting.retain(index => not plan.make_room(index, plan.request_for(index)))

    for index in waiting { plan.give_number(index) }
  }

  if page.directory is not none { plan.renumber() }
  plan.labels
}

fn Plan.request_for(self, index: Size, number: Int? = none) -> Request {
  entry = @page.entries[index]
  if number is some(digits) { return Request.for_number(entry.footprint, digits) }
  Request.for_name(entry.footprint, entry.name)
}

fn positions_for(request: Request) -> [Position] {
  if request.number is none { name_positions } else { number_positions }
}

fn Plan.set(edit self, index: Size, take label: Label?) {
  previous = @exchange(index, label)
  @history.push((index, previous))
}

// Undoes all that was set since the history had this size.
fn Plan.go_back(edit self, size: Size) {
  while @history.size > size and @history.pop() is some((index, label)) {
    _ = @exchange(index, label)
  }
}

fn Plan.exchange(edit self, index: Size, take label: Label?) -> Label? {
  if @labels[index] is some(previous) { @board.remove(previous) }
  if label is some(next) { @board.add(next, @page.entries[index].name) }
  replace(edit @labels[index], label)
}

// All the pinned labels go down before any of their pointers, which have to avoid them.
fn Plan.add_pins(edit self) {
  for index, entry in @page.entries { @set(index, entry.label) }
  var crossed = Set<Cell>()
  for index, entry in @page.entries {
    box = entry.label?.box else continue
    if @page.is_right_by(entry.footprint, box) { continue }
    route = pointers.route_to(
      @board,
      entry.footprint,
      box,
      tried => not @hides_building(tried, crossed),
    ) else continue
    label = Label { box, pointer: route.cells() }
    label.add_line_to(edit crossed)
    @set(index, label)
  }
}

// Whether a line would cover all that the earlier ones have left of some building.
fn Plan.hides_building(self, route: Route, crossed: Set<Cell>) -> Bool {
  (legs, line) = (route.legs(), Set.of(line_of(route.cells())))
  @page.entries.any(entry => {
    entry.footprint.any(part => legs.any(leg => leg.overlaps(part)))
      and not @page.shows_some_of(entry.footprint, cell => line.has(cell) or crossed.has(cell))
  })
}

// Returns false if there's no room in any of these positions.
fn Plan.place(edit self, index: Size, request: Request, positions: [Position]) -> Bool {
  for position in positions {
    @set(index, spots.find(@board, request, position) else continue)
    return true
  }

  false
}

// Places a label by moving one of its neighbors to another spot. Returns false if none can move.
fn Plan.make_room(edit self, index: Size, request: Request) -> Bool {
  for neighbor in @neighbors(request.footprint) {
    moved = @request_for(neighbor, @labels[neighbor]?.number)
    if @place_both(index, request, neighbor, moved) { return true }
  }

  false
}

// Lifts the neighbor's label, places the entry, and then places the neighbor again. If either has
// no room, this returns false and leaves the plan as it was.
fn Plan.place_both(
  edit self,
  index: Size,
  request: Request,
  neighbor: Size,
  displaced: Request,
) -> Bool {
  start = @history.size
  @set(neighbor, none)
  if @place(index, request, positions_for(request))
      and @place(neighbor, displaced, positions_for(displaced)) {
    return true
  }

  @go_back(start)
  false
}

// Returns the few labels that `place_both` may move, the nearest first. It runs for every crowded
// place, so it tries only those that take open ground, and goes by their boxes. `blockers` has the
// wider choice that a thorough search needs.
fn Plan.neighbors(self, footprint: [Rect]) -> List<Size> {
  var near = @movable_near(footprint, label => distance_to_nearest(footprint, [label.box]))
  near.retain(index => {
    @labels[index] is some(label) and not @board.tile(label.box.top_left()).is_built()
  })

  near.truncate(max_neighbors)
  near
}

// Returns the entries that aren't pinned and whose boxes are near a footprint, nearest first.
fn Plan.movable_near(self, footprint: [Rect], distance_of: fn(Label) -> Int) -> List<Size> {
  var found = List<(Int, Size)>()
  for index, proposal in @labels {
    label = proposal else continue
    if @page.entries[index].pin is not none { continue }
    if not footprint.any(part => part.distance_to(label.box) <= max_neighbor_columns) { continue }
    found.push((distance_of(label), index))
  }

  found.sorted().map(pair => pair.1)
}

fn distance_to_nearest(footprint: [Rect], areas: [Rect]) -> Int {
  distances = areas.flat_map(area => footprint.map(part => part.distance_to(area)))
  distances.min() else panic("a footprint has a part")
}

// A number that is some building's name, as on a campus with a building called "7", is skipped.
fn Plan.number_after(self, previous: Int) -> Int {
  var number = previous + 1
  while @numeric_names.has(number) { number += 1 }
  number
}

fn Plan.give_number(edit self, index: Size) {
  number = @number_after(@last_number)
  request = @request_for(index, number)
  if @place(index, request, number_positions) or @make_room(index, request) {
    @last_number = number
    return
  }

  // Two numbers are better than one name and a place that isn't on the map.
  next_number = @number_after(number)
  for neighbor in @neighbors(request.footprint) {
    if @labels[neighbor]?.number is not none { continue }
    if not yields_name(@page.entries[neighbor].importance, @page.entries[index].importance) {
      continue
    }

    if @place_both(index, request, neighbor, @request_for(neighbor, next_number)) {
      @last_number = next_number
      return
    }
  }
}

// A major place gives up its name only for another major place.
fn yields_name(named: Importance, crowded_out: Importance) -> Bool {
  named is not :major or crowded_out is :major
}
