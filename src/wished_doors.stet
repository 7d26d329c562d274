// The doors' part in meeting a wish. Rooms that share a wall need a door in it to adjoin, and none
// to back onto each other. Either wish may have to be given up, so that I can get around the home.
import ./brief { Berth, Brief, Wish, walls_allow }
import ./doors { Door, all_fit, is_in_wall, reaches }
import ./flight { Flight }
import ./geometry { Rect, adjoin }
import ./layout { Layout }

// What each wish means. It shares nothing with the code that judges it.
pub spec fn fulfills(layout: Layout, doors: [Door], berth: Berth, wish: Wish) -> Bool {
  walls_allow(layout, berth, wish) and match wish.want {
    :adjoins(other) => has_door(doors, wish.room, other)
    :backs_onto(other) => not has_door(doors, wish.room, other)
    else => true
  }
}

spec fn has_door(doors: [Door], a: Size, b: Size) -> Bool {
  any door in doors {
    (door.from == a and door.to == b) or (door.from == b and door.to == a)
  }
}

// Judges a wish by all of a sketch's doors.
pub inline fn is_met(wish: Wish, berth: Berth, layout: Layout, doors: [Door]) -> Bool {
  claim result == fulfills(layout, doors, berth, wish)

  wish.has_its_walls(berth, layout) and match wish.want {
    :adjoins(other) => doors.any(door => door.joins(wish.room, other))
    :backs_onto(other) => not doors.any(door => door.joins(wish.room, other))
    else => true
  }
}

// The search saves time by not adding the wished doors to `doors`. This judges as if it had.
pub inline fn will_be_met(
  wish: Wish,
  brief: Brief,
  layout: Layout,
  doors: [Door],
  flight: Flight?,
) -> Bool {
  if wish.want is not :adjoins(_) { return is_met(wish, brief.berth, layout, doors) }

  wish.has_its_walls(brief.berth, layout)
    and not is_given_up(wish, brief, layout.rects, doors, flight)
}

// How many wishes are missed although their rooms share a wall.
pub fn count_given_up(brief: Brief, rects: [Rect], doors: [Door], flight: Flight?) -> Size {
  brief.wishes.count(wish => is_given_up(wish, brief, rects, doors, flight))
}

inline fn is_given_up(
  wish: Wish,
  brief: Brief,
  rects: [Rect],
  doors: [Door],
  flight: Flight?,
) -> Bool {
  match wish.want {
    :adjoins(_) => flight is not none and is_door_blocked(wish, flight, brief, rects)
    :backs_onto(other) => doors.any(door => door.joins(wish.room, other))
    else => false
  }
}

// Whether a wish asks for a door, and has a wall for it, but the flight leaves no way to that wall.
pub fn is_door_blocked(wish: Wish, flight: Flight?, brief: Brief, rects: [Rect]) -> Bool {
  :adjoins(other) = wish.want else return false
  not Door { from: wish.room, to: other }.is_clear_of(flight, brief, rects)
    and adjoin(rects[wish.room], rects[other])
}

// Whether a wish asks for a door, and has a wall for it, but none of these doors is there.
pub spec fn is_door_left_out(wish: Wish, rects: [Rect], doors: [Door]) -> Bool {
  :adjoins(other) = wish.want else return false
  is_in_wall(Door { from: wish.room, to: other }, rects) and not has_door(doors, wish.room, other)
}

// Adds each wished door that isn't there yet, if its rooms share a wall that I can walk to.
pub fn add_wished_doors(brief: Brief, rects: [Rect], flight: Flight?, edit doors: List<Door>) {
  claim every room: Int {
    if reaches(brief, old doors, room) { reaches(brief, doors, room) }
  }

  claim if all_fit(brief, old doors, rects, flight) { all_fit(brief, doors, rects, flight) }
  claim every wish in brief.wishes {
    if is_door_left_out(wish, rects, doors) { is_door_blocked(wish, flight, brief, rects) }
  }

  for wish in brief.wishes {
    :adjoins(other) = wish.want else continue
    if doors.any(door => door.joins(wish.room, other)) { continue }

    door = Door { from: wish.room, to: other }
    if adjoin(rects[wish.room], rects[other]) and door.is_clear_of(flight, brief, rects) {
      doors.push(door)
    }
  }
}
