// Makes room for a number that has grown by a digit. It tries much harder than `make_room`, since
// the place had a label, and shouldn't lose it to the directory.
part of placer

// How many of the nearest labels are tried alone and in pairs.
const max_blockers = 6

// How long a chain of labels may move, each for the one before it.
const max_chain = 3

// What may be asked of the labels that are in the way, from the least to the most.
type Concession = move | take_number | leave_map

// One try at making room, with a chain of at most `length` labels. `importance` is that of the
// place that needs room, and `chain` is the entries placed so far.
type Attempt { importance: Importance, concession: Concession, length: Int, chain: List<Size> = [] }

// Gives an entry its number, asking as little of the others as will do. It leaves no misfits but
// those that are known. If it returns false, the plan is as it was.
fn Plan.find_room(edit self, index: Size, known: [Size]) -> Bool {
  @history.clear()
  request = @request_for(index, @number_for(index))
  for concession in Concession.all {
    for length in 1..=max_chain {
      attempt = Attempt { importance: @page.entries[index].importance, concession, length }
      if @shift(index, request, attempt) and @widen_others(known, attempt) { return true }
      @go_back(0)
    }
  }

  false
}

// One more number raises those after it, and one of them may then need another digit.
fn Plan.widen_others(edit self, known: [Size], attempt: Attempt) -> Bool {
  while @deal_numbers().first_where(index => not known.has(index)) is some(index) {
    @set(index, none)
    if not @resettle(index, @number_for(index), attempt) { return false }
  }

  true
}

// Places a label, and then any that it displaces. If it returns false, the plan is as it was.
fn Plan.shift(edit self, index: Size, request: Request, attempt: Attempt) -> Bool {
  if @place(index, request, positions_for(request)) { return true }
  if attempt.chain.size == attempt.length { return false }
  (start, next) = (@history.size, Attempt { ..attempt, chain: attempt.chain + [index] })
  var groups = @groups_to_lift(index, request, attempt)
  while not groups.is_empty() {
    group = groups.remove(0)
    displaced = group.map(other => (other, @labels[other]?.number))
    for other in group { @set(other, none) }
    if @place(index, request, positions_for(request)) {
      if displaced.all(((other, number)) => @resettle(other, number, next)) { return true }

      // This group makes room, so there's no need to lift more along with it.
      groups.retain(larger => not group.all(other => larger.has(other)))
    }

    @go_back(start)
  }

  false
}

// Finds another spot for a label that was lifted, or has it give way if the attempt allows that.
fn Plan.resettle(edit self, index: Size, number: Int?, attempt: Attempt) -> Bool {
  importance = @page.entries[index].importance
  if @shift(index, @request_for(index, number), attempt) { return true }

  // A number could push another place off the map, so one that is left off tries for that later.
  if attempt.may_leave_off(importance) { return true }
  if attempt.concession is :move or number is not none { return false }
  yields_name(importance, attempt.importance)
    and attempt.chain.all(placed => yields_name(importance, @page.entries[placed].importance))
    and @shift(index, @request_for(index, @number_for(index)), attempt)
}

fn Attempt.may_leave_off(self, importance: Importance) -> Bool {
  @concession is :leave_map and Int(importance) > Int(@importance)
}

// Returns the sets of labels that might make room if they were lifted, the smallest first.
fn Plan.groups_to_lift(
  edit self,
  index: Size,
  request: Request,
  attempt: Attempt,
) -> List<List<Size>> {
  near = @blockers(request.footprint).filter(other => not attempt.chain.has(other))
  var groups = List<List<Size>>()
  nearest = near.first_items(max_blockers)
  for other in nearest { groups.push([other]) }
  for position, other in nearest {
    for nearer in nearest[..position] { groups.push([nearer, other]) }
  }

  if @in_the_way(index, request, near) is some(group) { groups.push(group) }
  lesser = near.filter(other => attempt.may_leave_off(@page.entries[other].importance))
  if not lesser.is_empty() and @in_the_way(index, request, lesser) is some(group) {
    groups.push(group)
  }

  groups
}

// Returns those of these labels that crowd the spot that an entry would take without any of them,
// or none if it would have no room even then.
fn Plan.in_the_way(edit self, index: Size, request: Request, others: [Size]) -> List<Size>? {
  start = @history.size
  for other in others { @set(other, none) }
  _ = @place(index, request, positions_for(request))
  spot = copy @labels[index]
  @go_back(start)

  areas = areas_of(try spot).map(area => area.grown(2, 1))
  others.filter(other => {
    @labels[other] is some(label)
      and areas_of(label).any(area => areas.any(own => own.overlaps(area)))
  })
}

fn areas_of(label: Label) -> List<Rect> {
  label.pointer.map(cell => Rect.at(cell, 1, 1)) + [label.box]
}

// Returns every label that may be in the way, the nearest first. Unlike `neighbors`, this has those
// on buildings, since a number may hide a wall that would part two labels. It counts a pointer as
// part of its label, since a line may cross the only spot.
fn Plan.blockers(self, footprint: [Rect]) -> List<Size> {
  @movable_near(footprint, label => distance_to_nearest(footprint, areas_of(label)))
}
