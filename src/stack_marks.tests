import ./brief { Wish }
import ./samples { bathroom, bedroom, deck, hall, kitchen, stacked, two_floors }

test "each wish that's met is marked in both rooms, where they overlap, and hides no name" {
  wishes =
    [kitchen, hall, deck, bedroom].map(room => Wish { room: bathroom, want: :overlies(room) })
  sketch = Sketch(two_floors(wishes), stacked())
  plan = FloorPlan(sketch)
  marks = place(sketch, plan)
  expect marks.map(mark => (mark.wish, mark.spot.level))
    == [(0, :upper), (0, :lower), (2, :upper), (2, :lower)]
  for mark in marks {
    below = plan.rects[if mark.wish == 0 { kitchen } else { deck }]
    expect common_part(mark.spot, below) == mark.spot
    expect hidden(plan.labels.map(label => label.bounds()), mark.spot) == 0
  }
}
