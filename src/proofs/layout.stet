part of layout

proof fn rooms_are_apart(layout: Layout, a: Size, b: Size) {
  require a < layout.rects.size, b < layout.rects.size

  spec rects = layout.rects
  claim a == b or rects[a].level != rects[b].level or not overlap(rects[a], rects[b])

  // Otherwise this cell would be counted twice.
  spec x = max(rects[a].left, rects[b].left)
  spec y = max(rects[a].top, rects[b].top)
  spec level = rects[a].level
  prove rects.count(rect => rect.level == level and covers(rect, x, y)) <= 1
}

// On one floor, the same stretch of wall is never between two different pairs of rooms.
pub proof fn wall_has_one_pair(
  layout: Layout,
  a: Size,
  b: Size,
  c: Size,
  d: Size,
  axis: Axis,
  at: Int,
  along: Int,
) {
  require a < layout.rects.size, b < layout.rects.size, c < layout.rects.size, d < layout.rects.size
  claim if layout.rects[a].level == layout.rects[c].level
      and separates(axis, at, along, layout.rects[a], layout.rects[b])
      and separates(axis, at, along, layout.rects[c], layout.rects[d]) {
    (a == c and b == d) or (a == d and b == c)
  }

  rooms_are_apart(layout, a, c)
  rooms_are_apart(layout, a, d)
  rooms_are_apart(layout, b, c)
  rooms_are_apart(layout, b, d)
}
