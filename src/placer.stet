// Decides where the labels of a sheet go. It only proposes: the sheet checks each one.
import ./board { Board }
import ./campus { Importance }
import ./sheet { Label, Sheet }
import ./spots { Position, Request }

// From the best to the worst.
const name_positions: List<Position> = [:inside, :beside]
const number_positions: List<Position> = [:inside, :beside, :over_walls]

// `labels` has an item for each entry of the sheet.
type Plan { grid: Board, labels: List<Label?>, last_number: Int = 0 }

// Returns a label, or none, for each entry. The places of one importance are all dealt with before
// any of the next, and get their numbers in reading order.
pub fn propose(page: Sheet) -> List<Label?> {
  var plan = Plan { grid: Board.new(page), labels: List.filled_by(page.entries.size, _ => none) }
  in_reading_order = List.filled_by(page.entries.size, index => index).sorted_by(index => {
    part = page.entries[index].footprint[0]
    (part.top, part.left)
  })

  taken_numbers = Set.of(page.entries.filter_map(entry => entry.name.to_int()))

  for importance in Importance.all {
    var waiting = in_reading_order.filter(index => page.entries[index].importance == importance)
    for position in name_positions {
      waiting.retain(index => not plan.place(index, name_request(page, index), [position]))
    }

    for index in waiting { plan.give_number(page, index, taken_numbers) }
  }

  plan.labels
}

fn name_request(page: Sheet, index: Size) -> Request {
  Request.for_name(page.entries[index].footprint, page.entries[index].name)
}

// Returns false if there's no room in any of these positions.
fn Plan.place(edit self, index: Size, request: Request, positions: [Position]) -> Bool {
  for position in positions {
    label = spots.find(@grid, request, position) else continue
    @grid.add(label)
    @labels[index] = label
    return true
  }

  false
}

// A number that is some building's name, as on a campus with a "Building 7" called "7", is skipped.
fn Plan.give_number(edit self, page: Sheet, index: Size, taken_numbers: Set<Int>) {
  var number = @last_number + 1
  while taken_numbers.has(number) { number += 1 }
  request = Request.for_number(page.entries[index].footprint, number)
  if @place(index, request, number_positions) { @last_number = number }
}
