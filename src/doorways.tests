import ./samples { four_rooms, quarters }

test "the front door is in the entrance's wall on the dock, and opens inward" {
  front = place(Sketch(four_rooms(), quarters()), 10, []).front
  expect front.opening == Wall { axis: :horizontal, at: 600, from: 20, to: 90 }
  expect front.reach() == -70
}

test "a door moves out of a label's way" {
  label = Rect { left: 0, top: 500, right: 150, bottom: 600 }
  expect place(Sketch(four_rooms(), quarters()), 10, [label]).front.opening.from == 210
}

test "each door is within its wall, and no two swings collide" {
  sketch = Sketch(four_rooms(), quarters(deck_depth: each(8, 30, 52)))
  doorways = place(sketch, 6, [])
  for at, door in sketch.doors {
    rects = sketch.layout.rects
    some(wall) =
      shared_wall(rects[door.from].scaled(6), rects[door.to].scaled(6)) else panic("no wall")
    doorway = doorways.inner[at] else panic("no doorway")
    expect doorway.opening.axis == wall.axis and doorway.opening.at == wall.at
    expect wall.from < doorway.opening.from and doorway.opening.to < wall.to
    expect doorways.inner[..at]
      .filter_map(other => other)
      .all(other => common_area(other.swing, doorway.swing) == 0)
  }
}
