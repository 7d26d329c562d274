part of stairway

proof fn sliding_keeps_door(
  moved: Flight,
  flight: Flight,
  brief: Brief,
  rects: [Rect],
  door: Door,
) {
  require has_space(flight, brief, rects), is_slid_from(moved, flight, rects)
  require every room, rect in rects {
    if brief.has_stairs_in(room) { is_flight_in(moved, rect) }
  }

  claim if door.is_clear_of(flight, brief, rects) { door.is_clear_of(moved, brief, rects) }

  if rects.get(door.from) is some(from)
      and rects.get(door.to) is some(to)
      and shared_wall(from, to) is some(wall) {
    if brief.has_stairs_in(door.from) { sliding_keeps_ways(moved, flight, from, wall, rects) }
    if brief.has_stairs_in(door.to) { sliding_keeps_ways(moved, flight, to, wall, rects) }
  }
}

// If any place would do, so would one of those that are tried.
proof fn sliding_keeps_use(moved: Flight, flight: Flight, brief: Brief, rects: [Rect]) {
  require is_usable(flight, brief, rects), is_slid_from(moved, flight, rects)
  require every room, rect in rects {
    if brief.has_stairs_in(room) { is_flight_in(moved, rect) }
  }

  claim is_usable(moved, brief, rects)

  prove every door: Door {
    if door.is_clear_of(flight, brief, rects) { door.is_clear_of(moved, brief, rects) }
  } by {
    sliding_keeps_door(moved, flight, brief, rects, door)
  }

  if brief.has_stairs_in(brief.entrance) and rects.get(brief.entrance) is some(entrance) {
    sliding_keeps_ways(moved, flight, entrance, entrance.wall(brief.berth.dock), rects)
  }
}

spec fn can_walk_to_door(door: Door, flight: Flight, brief: Brief, rects: [Rect]) -> Bool {
  some(from) = rects.get(door.from) else return true
  some(to) = rects.get(door.to) else return true
  wall = shared_wall(from, to) else return true
  (not brief.has_stairs_in(door.from) or flight.ways_in(from).can_walk_to(wall))
    and (not brief.has_stairs_in(door.to) or flight.ways_in(to).can_walk_to(wall))
}

// The tests that `has_place_for_stairs` shares with the code are no stricter than walking is.
pub proof fn only_blocked_doors_count(flight: Flight, brief: Brief, rects: [Rect]) {
  require rects.size == brief.rooms.size
  require every room, rect in rects {
    if brief.has_stairs_in(room) { is_flight_in(flight, rect) }
  }

  claim every door: Door {
    door.is_clear_of(flight, brief, rects) == can_walk_to_door(door, flight, brief, rects)
  }

  spec entrance = rects[brief.entrance]
  claim clears_fixed_doors(flight, brief, rects)
    == ((not brief.has_stairs_in(brief.entrance)
        or flight.ways_in(entrance).can_walk_to(entrance.wall(brief.berth.dock)))
      and every wish in brief.wishes {
        if wish.is_essential
            and wish.want is :adjoins(other)
            and rects.get(wish.room) is some(a)
            and rects.get(other) is some(b)
            and adjoin(a, b) {
          Door { from: wish.room, to: other }.is_clear_of(flight, brief, rects)
        }
      })

  prove every ways: Ways, wall: Wall {
    if ways.are_in_room() and is_on_edge(wall, ways.room) {
      ways.lead_to(wall) == ways.can_walk_to(wall)
    }
  } by {
    lead_to_what_walks_do(ways, wall)
  }
}

spec fn has_last_door(brief: Brief, route: [Door], room: Size) -> Bool {
  room == brief.entrance or any door in route {
    door.to == room and brief.rooms.get(door.from)?.is_private == false
  }
}

proof fn route_has_last_door(brief: Brief, route: [Door], room: Size) {
  claim if reaches(brief, route, room) { has_last_door(brief, route, room) }

  if route.size > 0 { route_has_last_door(brief, route[..route.size - 1], room) }
}
