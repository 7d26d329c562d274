import ./brief { Wish }
import ./samples {
  bathroom, bedroom, deck, four_rooms, hall, kitchen, quarters, stacked, two_floors,
}

test "each wish that's met is marked in both rooms, where they overlap, and hides no name" {
  wishes =
    [kitchen, hall, deck, bedroom].map(room => Wish { room: bathroom, want: :overlies(room) })
  sketch = Sketch(two_floors(wishes), stacked())
  plan = FloorPlan(sketch)
  marks = place(sketch, plan)
  expect marks.map(mark => (mark.wish, mark.spot.level))
    == [(0, :upper), (0, :lower), (2, :upper), (2, :lower)]
  for mark in marks {
    below = plan.rects[if mark.wish == 0 { kitchen } else { deck }]
    expect common_part(mark.spot, below) == mark.spot
    expect hidden(plan.labels.map(label => label.bounds()), mark.spot) == 0
  }
}

test "a solid wall is marked in its middle, and one that had to be opened isn't marked" {
  wishes = [kitchen, bedroom].map(room => Wish { room, want: :backs_onto(deck) })
  sketch = Sketch(four_rooms(wishes), quarters())
  expect place(sketch, FloorPlan(sketch)).map(mark => (mark.wish, mark.spot.center()))
    == [(1, (300, 150))]
}

test "a mark moves along its wall, to keep off a long name" {
  var brief = four_rooms([Wish { room: bedroom, want: :backs_onto(deck) }])
  brief.rooms[bedroom].name = "n".repeat(27)
  sketch = Sketch(brief, quarters())
  plan = FloorPlan(sketch)
  [mark] = place(sketch, plan) else panic("expected one mark")
  expect mark.spot.center().0 == 300 and mark.spot.center().1 != 150
  expect common_area(plan.labels[bedroom].bounds(), mark.spot) == 0
}
