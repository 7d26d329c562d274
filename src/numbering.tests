import ./samples {
  bathroom, bedroom, deck, four_rooms, hall, kitchen, quarters, stacked, two_floors,
}

test "a wish's number is in its door, or outside its wall" {
  wishes: List<Wish> = [
    Wish { room: deck, want: :adjoins(bedroom) },
    Wish { room: bedroom, want: :faces_water },
    Wish { room: kitchen, want: :faces_dock },
    Wish { room: hall, want: :avoids(deck) },
  ]
  sketch = Sketch(four_rooms(wishes), quarters())
  expect place(sketch, FloorPlan(sketch)).map(number => (number.wish, number.x, number.y))
    == [(0, 300, 55), (1, 150, -20), (2, 450, 620)]
}

test "an overlying wish that's met has its number in both rooms, where they overlap, on no name" {
  wishes =
    [kitchen, hall, deck, bedroom].map(room => Wish { room: bathroom, want: :overlies(room) })
  sketch = Sketch(two_floors(wishes), stacked())
  plan = FloorPlan(sketch)
  numbers = place(sketch, plan)
  expect numbers.map(number => (number.wish, number.level))
    == [(0, :upper), (0, :lower), (2, :upper), (2, :lower)]
  for number in numbers {
    below = plan.rects[if number.wish == 0 { kitchen } else { deck }]
    expect common_part(number.spot(), below) == number.spot()
    expect hidden(plan.labels.map(label => label.bounds()), number.spot()) == 0
  }
}

test "a solid wall has its number in its middle, and one that had to be opened has none" {
  wishes = [kitchen, bedroom].map(room => Wish { room, want: :backs_onto(deck) })
  sketch = Sketch(four_rooms(wishes), quarters())
  expect place(sketch, FloorPlan(sketch)).map(number => (number.wish, number.x, number.y))
    == [(1, 300, 150)]
}

test "a number moves along its wall, to keep off a long name" {
  var brief = four_rooms([Wish { room: bedroom, want: :backs_onto(deck) }])
  brief.rooms[bedroom].name = "n".repeat(27)
  sketch = Sketch(brief, quarters())
  plan = FloorPlan(sketch)
  [number] = place(sketch, plan) else panic("expected one number")
  expect number.x == 300 and number.y != 150
  expect common_area(plan.labels[bedroom].bounds(), number.spot()) == 0
}

// The wall is just 80 cm long, so its number has only one place, which is level with the name.
test "a plan is drawn larger only if a number would cover a name" {
  var brief = four_rooms([Wish { room: bedroom, want: :backs_onto(deck) }])
  (letters, scale) = each((26, 10), (27, 12))
  brief.rooms[deck].name = "n".repeat(letters)
  sketch = Sketch(brief, quarters(deck_depth: 8))
  expect FloorPlan(sketch).scale == 10 and NumberedPlan(sketch).plan.scale == scale
}

test "a number may touch a name or another number, and one of four digits needs more width" {
  name = Rect { left: 100, top: 100, right: 200, bottom: 120 }
  (wish, reach) = each((998, 10), (999, 13))
  number = Number { wish, level: :lower, x: 100 - reach, y: 110 }
  expect not number.covers_name(name) and Number { ..number, x: number.x + 1 }.covers_name(name)
  expect not number.covers_number(Number { ..number, x: number.x + 2 * reach })
  expect number.covers_number(Number { ..number, x: number.x + 2 * reach - 1 })
  expect not number.covers_number(Number { ..number, level: :upper })
}
