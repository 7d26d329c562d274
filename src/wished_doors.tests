import ./doors { connect }
import ./samples { deck, four_rooms, hall, kitchen, quarters }

test "a room doesn't back onto another if there's a door between them, either way" {
  wish = Wish { room: kitchen, want: :backs_onto(deck) }
  berth = four_rooms().berth
  expect is_met(wish, berth, quarters(), [Door { from: hall, to: kitchen }])
  expect not is_met(wish, berth, quarters(), [Door { from: deck, to: kitchen }])
  expect not is_met(wish, berth, quarters(), [Door { from: kitchen, to: deck }])
}

test "a wish to adjoin is met only with a door between its rooms, either way" {
  wish = Wish { room: kitchen, want: :adjoins(deck) }
  berth = four_rooms().berth
  expect not is_met(wish, berth, quarters(), [Door { from: hall, to: kitchen }])
  expect is_met(wish, berth, quarters(), [Door { from: deck, to: kitchen }])
  expect is_met(wish, berth, quarters(), [Door { from: kitchen, to: deck }])
}

test "a wish adds no door where there is one, or where there's no wall" {
  brief = four_rooms([
    Wish { room: deck, want: :adjoins(kitchen) },
    Wish { room: deck, want: :adjoins(hall) },
  ])
  var doors = connect(brief, quarters().rects).doors
  add_wished_doors(brief, quarters().rects, none, edit doors)
  expect doors.size == 3
}
