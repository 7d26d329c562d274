part of ways

// The four strips that the code looks at lead to just the walls that some walk does.
pub proof fn lead_to_what_walks_do(ways: Ways, wall: Wall) {
  require ways.are_in_room(), is_on_edge(wall, ways.room)
  claim ways.lead_to(wall) == ways.can_walk_to(wall)

  prove every legs: List<Rect> {
    if ways.is_walk(legs) and is_along(wall, legs[legs.size - 1]) { ways.lead_to(wall) }
  } by {
    walks_stay_in_strips(ways, legs)
  }

  prove every side: Side {
    if ways.stretch(wall, side) is not none { ways.can_walk_to(wall) }
  } by {
    strips_can_be_walked_to(ways, side, wall)
  }
}

spec fn Ways.is_in_a_strip(self, leg: Rect) -> Bool {
  (@strip(:north) is some(north) and is_inside(leg, north))
    or (@strip(:south) is some(south) and is_inside(leg, south))
    or (@strip(:west) is some(west) and is_inside(leg, west))
    or (@strip(:east) is some(east) and is_inside(leg, east))
}

proof fn walks_stay_in_strips(ways: Ways, legs: [Rect]) {
  require ways.are_in_room(), ways.is_walk(legs)
  claim ways.is_in_a_strip(legs[legs.size - 1])
  claim share_a_square(legs[legs.size - 1], legs[legs.size - 1])

  if legs.size > 1 { walks_stay_in_strips(ways, legs[..legs.size - 1]) }
}

// It takes at most three legs: the strip at the start, one beside the flight, and the far one.
proof fn strips_can_be_walked_to(ways: Ways, side: Side, wall: Wall) {
  require ways.are_in_room(), ways.stretch(wall, side) is not none
  claim ways.can_walk_to(wall)

  (one, other) = match ways.start {
    :north | :south => (Side.west, Side.east)
    :west | :east => (Side.north, Side.south)
  }

  some(first) = ways.strip(ways.start) else return
  some(last) = ways.strip(side) else return
  between = if side == opposite(ways.start) {
    ways.strip(one) else ways.strip(other) else first
  } else {
    first
  }

  legs: List<Rect> = [first, between, last]
  prove ways.is_walk(legs) and is_along(wall, legs[legs.size - 1])
}
