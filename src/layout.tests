test "each slice gives the newcomer the east or the south part" {
  var layout = Layout(Rect { left: 0, top: 0, right: 60, bottom: 40 }, 3, 2)
  layout.slice(2, 0, :vertical, 20)
  layout.slice(0, 1, :horizontal, 10)
  expect layout.rects == [
    Rect { left: 20, top: 0, right: 60, bottom: 10 },
    Rect { left: 20, top: 10, right: 60, bottom: 40 },
    Rect { left: 0, top: 0, right: 20, bottom: 40 },
  ]
}

test "an upper floor has the whole outline again, and is sliced by itself" {
  var layout = Layout(Rect { left: 0, top: 0, right: 60, bottom: 40 }, 3, 1)
  layout.add_upper_floor(2)
  layout.slice(2, 0, :vertical, 20)
  expect layout.rects == [
    Rect { left: 20, top: 0, right: 60, bottom: 40, level: :upper },
    Rect { left: 0, top: 0, right: 60, bottom: 40 },
    Rect { left: 0, top: 0, right: 20, bottom: 40, level: :upper },
  ]
}
