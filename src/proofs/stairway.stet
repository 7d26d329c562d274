part of stairway

proof fn sliding_keeps_door(
  moved: Flight,
  flight: Flight,
  brief: Brief,
  rects: [Rect],
  door: Door,
) {
  require has_space(flight, brief, rects), is_slid_from(moved, flight, rects)
  require every room, rect in rects {
    if brief.has_stairs_in(room) { is_flight_in(moved, rect) }
  }

  claim if door.is_clear_of(flight, brief, rects) { door.is_clear_of(moved, brief, rects) }

  if rects.get(door.from) is some(from)
      and rects.get(door.to) is some(to)
      and shared_wall(from, to) is some(wall) {
    if brief.has_stairs_in(door.from) { sliding_keeps_ways(moved, flight, from, wall, rects) }
    if brief.has_stairs_in(door.to) { sliding_keeps_ways(moved, flight, to, wall, rects) }
  }
}

// If any place would do, so would one of those that are tried.
proof fn sliding_keeps_use(moved: Flight, flight: Flight, brief: Brief, rects: [Rect]) {
  require is_usable(flight, brief, rects), is_slid_from(moved, flight, rects)
  require every room, rect in rects {
    if brief.has_stairs_in(room) { is_flight_in(moved, rect) }
  }

  claim is_usable(moved, brief, rects)

  prove every door: Door {
    if door.is_clear_of(flight, brief, rects) { door.is_clear_of(moved, brief, rects) }
  } by {
    sliding_keeps_door(moved, flight, brief, rects, door)
  }

  if brief.has_stairs_in(brief.entrance) and rects.get(brief.entrance) is some(entrance) {
    sliding_keeps_ways(moved, flight, entrance, entrance.wall(brief.berth.dock), rects)
  }
}
