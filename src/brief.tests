import ./samples {
  bathroom, bedroom, deck, four_rooms, hall, kitchen, landing, quarters, stacked, two_floors,
}

fn allows(room: Size, want: Want, layout: Layout = quarters()) -> Bool {
  Wish { room, want }.has_its_walls(four_rooms().berth, layout)
}

test "rooms with a wall between them adjoin, and don't avoid each other" {
  expect allows(kitchen, :adjoins(deck)) and allows(deck, :adjoins(kitchen))
  expect not allows(kitchen, :avoids(deck))
}

test "rooms that meet at a corner avoid each other, and don't adjoin" {
  expect not allows(hall, :adjoins(deck))
  expect allows(hall, :avoids(deck))
}

test "a sliver of shared wall meets neither wish" {
  expect not allows(hall, :adjoins(deck), quarters(deck_depth: 33))
  expect not allows(hall, :avoids(deck), quarters(deck_depth: 33))
}

test "a room backs onto another along 80 cm of wall, and no less" {
  (room, other) = each((hall, deck), (deck, hall))
  expect allows(room, :backs_onto(other), quarters(deck_depth: 38))
  expect not allows(room, :backs_onto(other), quarters(deck_depth: each(20, 30, 37)))
  expect not allows(bathroom, :backs_onto(hall), stacked())
}

test "a room faces only the sides that it lies along" {
  expect allows(bedroom, :faces_water) and not allows(bedroom, :faces_dock)
  expect allows(kitchen, :faces_dock) and not allows(kitchen, :faces_water)
}

test "any of the water's sides gives a view" {
  corner_berth = Berth { dock: :south, water: [:north, :east] }
  expect Wish { room: kitchen, want: :faces_water }.has_its_walls(corner_berth, quarters())
  expect not Wish { room: hall, want: :faces_water }.has_its_walls(corner_berth, quarters())
}

expect four_rooms().describe(Wish { room: kitchen, want: :adjoins(deck) }) == "Kitchen adjoins Deck"

test "a room overlies another if 80 cm of it does, and only from above" {
  expect allows(bathroom, :overlies(hall), stacked(wall_at: 22))
  expect not allows(bathroom, :overlies(hall), stacked(wall_at: 23))
  expect not allows(hall, :overlies(landing), stacked())
}

test "rooms on different floors avoid each other if their walls only line up" {
  expect allows(bathroom, :avoids(hall), stacked()) and allows(hall, :avoids(bathroom), stacked())
  expect not allows(bathroom, :avoids(hall), stacked(wall_at: 29))
  expect not allows(hall, :avoids(bathroom), stacked(wall_at: 29))
}

test "an upstairs room faces the water and the dock, and adjoins only rooms on its floor" {
  expect allows(bathroom, each(Want.faces_water, :faces_dock, :adjoins(landing)), stacked())
  expect not allows(each(bathroom, landing), :adjoins(hall), stacked())
}

test "rooms on different floors aren't alike, and nor is a room with the stairs" {
  var brief = two_floors()
  for edit room in brief.rooms {
    room = Room { name: room.name, square_meters: 9, level: room.level }
  }

  expect brief.are_alike(kitchen, deck) and brief.are_alike(landing, landing)
  expect not brief.are_alike(kitchen, bathroom) and not brief.are_alike(landing, bathroom)
  brief.stairs = Stairs { lower: kitchen, upper: landing }
  expect not brief.are_alike(kitchen, deck) and not brief.are_alike(deck, kitchen)
}
