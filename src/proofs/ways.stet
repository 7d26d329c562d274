part of ways

// The four pieces of floor that the code looks at lead to just the walls that some walk does.
pub proof fn lead_to_what_walks_do(ways: Ways, wall: Wall) {
  require ways.are_in_room(), is_on_edge(wall, ways.room)
  claim ways.lead_to(wall) == ways.can_walk_to(wall)

  prove every legs: List<Rect> {
    if ways.is_walk(legs) and is_along(wall, legs[legs.size - 1]) { ways.lead_to(wall) }
  } by {
    walks_stay_on_floors(ways, legs)
  }

  prove every side: Side {
    if ways.stretch(wall, side) is not none { ways.can_walk_to(wall) }
  } by {
    floors_can_be_walked_to(ways, side, wall)
  }
}

spec fn Ways.is_on_a_floor(self, leg: Rect) -> Bool {
  (@floor(:north) is some(north) and is_inside(leg, north))
    or (@floor(:south) is some(south) and is_inside(leg, south))
    or (@floor(:west) is some(west) and is_inside(leg, west))
    or (@floor(:east) is some(east) and is_inside(leg, east))
}

proof fn walks_stay_on_floors(ways: Ways, legs: [Rect]) {
  require ways.are_in_room(), ways.is_walk(legs)
  claim ways.is_on_a_floor(legs[legs.size - 1])
  claim share_a_square(legs[legs.size - 1], legs[legs.size - 1])

  if legs.size > 1 { walks_stay_on_floors(ways, legs[..legs.size - 1]) }
}

// It takes at most three legs: the floor at the start, one beside the flight, and the far one.
proof fn floors_can_be_walked_to(ways: Ways, side: Side, wall: Wall) {
  require ways.are_in_room(), ways.stretch(wall, side) is not none
  claim ways.can_walk_to(wall)

  (one, other) = match ways.start {
    :north | :south => (Side.west, Side.east)
    :west | :east => (Side.north, Side.south)
  }

  some(first) = ways.floor(ways.start) else return
  some(last) = ways.floor(side) else return
  between = if side == opposite(ways.start) {
    ways.floor(one) else ways.floor(other) else first
  } else {
    first
  }

  legs: List<Rect> = [first, between, last]
  prove ways.is_walk(legs) and is_along(wall, legs[legs.size - 1])
}
