import ./brief { Wish }
import ./samples { bedroom, deck, four_rooms, hall, kitchen, quarters }

test "the way to the deck goes around the private bedroom" {
  expect connect(four_rooms(), quarters().rects).doors == [
    Door { from: hall, to: kitchen },
    Door { from: hall, to: bedroom },
    Door { from: kitchen, to: deck },
  ]
}

test "a room behind private rooms isn't reached, not even across a corner or a sliver" {
  var brief = four_rooms()
  brief.rooms[kitchen].is_private = true
  access = connect(brief, quarters(deck_depth: each(30, 33)).rects)
  expect access.is_reached == [true, true, true, false]
}

test "an indoor room is reached indoors, even if it's wished next to the deck" {
  var brief = four_rooms([Wish { room: bedroom, want: :adjoins(deck) }])
  brief.entrance = kitchen
  var doors = connect(brief, quarters().rects).doors
  expect doors.filter(door => door.to == bedroom) == [Door { from: hall, to: bedroom }]

  add_wished_doors(brief, quarters().rects, edit doors)
  expect doors[3..] == [Door { from: bedroom, to: deck }]
}

test "a wish adds no door where there is one, or where there's no wall" {
  brief = four_rooms([
    Wish { room: deck, want: :adjoins(kitchen) },
    Wish { room: deck, want: :adjoins(hall) },
  ])
  var doors = connect(brief, quarters().rects).doors
  add_wished_doors(brief, quarters().rects, edit doors)
  expect doors.size == 3
}
