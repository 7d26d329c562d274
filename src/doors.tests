import ./brief { Stairs, Wish }
import ./samples {
  bathroom, bedroom, deck, four_rooms, hall, kitchen, landing, quarters, stacked, two_floors,
}
import ./wished_doors { add_wished_doors, is_door_blocked }

test "the way to the deck goes around the private bedroom" {
  expect connect(four_rooms(), quarters().rects).doors == [
    Door { from: hall, to: kitchen },
    Door { from: hall, to: bedroom },
    Door { from: kitchen, to: deck },
  ]
}

test "a room behind private rooms isn't reached, not even across a corner or a sliver" {
  var brief = four_rooms()
  brief.rooms[kitchen].is_private = true
  access = connect(brief, quarters(deck_depth: each(30, 33)).rects)
  expect access.is_reached == [true, true, true, false]
}

test "an indoor room is reached indoors, even if it's wished next to the deck" {
  var brief = four_rooms([Wish { room: bedroom, want: :adjoins(deck) }])
  brief.entrance = kitchen
  var doors = connect(brief, quarters().rects).doors
  expect doors.filter(door => door.to == bedroom) == [Door { from: hall, to: bedroom }]

  add_wished_doors(brief, quarters().rects, none, edit doors)
  expect doors[3..] == [Door { from: bedroom, to: deck }]
}

test "the stairs are the only way up" {
  doors = connect(two_floors(), stacked().rects).doors
  expect doors.filter(door => door.to >= landing)
    == [Door { from: hall, to: landing }, Door { from: landing, to: bathroom }]
}

test "no upstairs room is reached if the stairs are behind private rooms" {
  var brief = Brief { ..two_floors(), stairs: Stairs { lower: deck, upper: landing } }
  brief.rooms[kitchen].is_private = true
  expect connect(brief, stacked().rects).is_reached == [true, true, true, false, false, false]
}

// The flight is against the hall's north wall, and the bedroom ends 80 or 70 cm beyond its foot.
test "a room whose wall the flight covers gets its door from another room" {
  flight = Flight { bounds: Rect { left: 36, top: 52, right: 60, bottom: 60 }, head: :east }
  var rects = stacked().rects.map(rect => rect.scaled(2))
  for (left, from) in [(28, hall), (29, deck)] {
    rects[bedroom].left = left
    expect connect(two_floors(), rects, flight).doors.has(Door { from, to: bedroom })

    wish = Wish { room: bedroom, want: :adjoins(hall) }
    expect is_door_blocked(wish, flight, two_floors(), rects) == (from != hall)
  }
}

test "a wall that's wished solid is left so, even if the way round is through the open air" {
  (room, other) = each((hall, bedroom), (bedroom, hall))
  brief = four_rooms([Wish { room, want: :backs_onto(other), is_essential: each(false, true) }])
  expect connect(brief, quarters().rects).doors == [
    Door { from: hall, to: kitchen },
    Door { from: kitchen, to: deck },
    Door { from: deck, to: bedroom },
  ]
}

test "only one of two solid walls is opened, if the other room can be reached through it" {
  var brief = four_rooms([kitchen, bedroom].map(room => Wish { room, want: :backs_onto(hall) }))
  (passage, cabin) = each((kitchen, bedroom), (bedroom, kitchen))
  brief.rooms[passage].is_private = false
  brief.rooms[cabin].is_private = true
  expect connect(brief, quarters().rects).doors.filter(door => door.from == hall)
    == [Door { from: hall, to: passage }]
}
