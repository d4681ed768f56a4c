// The list in which a visitor looks a place up.
import text_search
import unicode
import ./campus { ColumnCount }
import ./geometry { Rect }
import ./sheet { Entry }
import ./squares { GridSquare, square_of }

// `index` is the place's position among the entries of its sheet.
pub data Item { index: Size, square: GridSquare }

pub data Directory { items: List<Item>, columns: ColumnCount }

// Each entry has one item, with a square that its building stands in, and there are no others.
pub spec fn lists_each_entry_once(items: [Item], entries: [Entry], frame: Rect) -> Bool {
  (every index in 0..entries.size { items.count(item => item.index == index) == 1 })
    and every item in items {
      item.index < entries.size
        and squares.stands_in(entries[item.index].footprint, frame, item.square)
    }
}

// The entries are in the order drawn, and the sort keeps that for any that tie.
pub fn Directory.new(entries: [Entry], frame: Rect, columns: ColumnCount) -> Directory {
  claim lists_each_entry_once(result.items, entries, frame) and result.columns == columns

  var items = List.filled_by(entries.size, index => {
    Item { index, square: square_of(entries[index].footprint, frame) }
  })

  items.sort_by(item => (sort_key(entries[item.index].name), item.square.column, item.square.row))
  Directory { items, columns }
}

// A run of digits sorts where a 0 would, and then by its length without leading zeros, and by its
// digits. That compares it by value, however long it is.
fn sort_key(name: Str) -> List<Int> {
  folded = text_search.fold(unicode.nfc(name)).char_list()
  folded.chunks_by(char => unicode.is_digit(char)).flat_map(run => {
    digits = run.filter_map(char => unicode.digit_value(char))
    if digits.is_empty() { return run.map(char => Int(char)) }
    significant = digits[digits.find_where(digit => digit != 0) else digits.size..]
    [Int('0'), significant.size] + significant
  })
}
