import ./campus { Place }
import ./fixtures { bare_page_of, building, campus_of, rect, with_directory }

fn items_of(take places: List<Place>) -> List<Item> {
  drawn = with_directory(campus_of(places, rect(0, 0, 30, 15)))
  (bare_page_of(drawn).directory else panic("it's on")).items
}

test "names are in alphabetical order, with numbers by their value" {
  ordered: List<Text> = [
    "2",
    "10 Downing",
    "Art",
    "art Annex",
    "Artist",
    "école",
    "Ed",
    "Lot 0",
    "Lot 2",
    "Lot 2 East 9",
    "Lot 2 East 11",
    "Lot 2b",
    "Lot 003",
    "Lot ٤",
    "Lot 10",
    "Lot 99999999999999999999",
    "Lot 100000000000000000000",
    "Lot A",
    "Lot1",
    "Ørsted",
    "Zoo",
    "図書館",
  ]
  for index in 1..ordered.size {
    expect sort_key(ordered[index - 1]) < sort_key(ordered[index])
  }
}

test "case, accents and leading zeros make no difference" {
  expect sort_key(each("école 7", "ECOLE 07", "E\u{301}cole 007")) == sort_key("ecole 7")
  expect sort_key("И\u{306}од") == sort_key("йод")
}

test "names that tie go by square, letter first, and then in the order drawn" {
  items = items_of([
    building("lot", rect(10, 0, 1, 1)),
    building("LOT", rect(5, 12, 1, 1)),
    building("Lôt", rect(0, 10, 1, 1)),
    building("Lot", rect(0, 5, 1, 1)),
    building("Art", rect(20, 10, 1, 1)),
  ])
  expect items.map(item => (item.index, item.square.name()))
    == [(4, "C3"), (3, "A2"), (1, "A3"), (2, "A3"), (0, "B1")]
}
