import ./samples { bedroom, deck, four_rooms, hall, kitchen, quarters }

fn is_met(room: Size, want: Want, layout: Layout = quarters()) -> Bool {
  Wish { room, want }.is_met(four_rooms().berth, layout)
}

test "rooms with a wall between them adjoin, and don't avoid each other" {
  expect is_met(kitchen, :adjoins(deck)) and is_met(deck, :adjoins(kitchen))
  expect not is_met(kitchen, :avoids(deck))
}

test "rooms that meet at a corner avoid each other, and don't adjoin" {
  expect not is_met(hall, :adjoins(deck))
  expect is_met(hall, :avoids(deck))
}

test "a sliver of shared wall meets neither wish" {
  expect not is_met(hall, :adjoins(deck), quarters(deck_depth: 33))
  expect not is_met(hall, :avoids(deck), quarters(deck_depth: 33))
}

test "a room faces only the sides that it lies along" {
  expect is_met(bedroom, :faces_water) and not is_met(bedroom, :faces_dock)
  expect is_met(kitchen, :faces_dock) and not is_met(kitchen, :faces_water)
}

test "any of the water's sides gives a view" {
  corner_berth = Berth { dock: :south, water: [:north, :east] }
  expect Wish { room: kitchen, want: :faces_water }.is_met(corner_berth, quarters())
  expect not Wish { room: hall, want: :faces_water }.is_met(corner_berth, quarters())
}

expect four_rooms().describe(Wish { room: kitchen, want: :adjoins(deck) }) == "Kitchen adjoins Deck"
