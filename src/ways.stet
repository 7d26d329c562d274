// Where I can walk in a room that has the flight in it.
part proofs/ways

import ./geometry { Rect, Side, Wall, common_extent, door_width, is_inside, opposite }

pub const way_width = 8

// I step on or off the flight at its `start` side, by the square of floor that's straight beyond.
pub data Ways { room: Rect, flight: Rect, start: Side }

// Whether an area has all of that square.
pub spec fn Ways.has_square(self, area: Rect) -> Bool {
  (left, top) = match @start {
    :north => (@flight.left + 0, @flight.top - way_width)
    :south => (@flight.left + 0, @flight.bottom + 0)
    :west => (@flight.left - way_width, @flight.top + 0)
    :east => (@flight.right + 0, @flight.top + 0)
  }

  area.left <= left <= area.right - way_width and area.top <= top <= area.bottom - way_width
}

// Whether the flight and its square are both inside the room.
pub spec fn Ways.are_in_room(self) -> Bool {
  min(@flight.width(), @flight.height()) >= way_width
    and is_inside(@flight, @room)
    and @has_square(@room)
}

// A walk is a chain of rectangles of the room's floor that are clear of the flight. It begins on
// the square, and is never narrower than a way, even where one leg leads into the next.
spec fn Ways.is_walk(self, legs: [Rect]) -> Bool {
  legs.size > 0
    and @has_square(legs[0])
    and (every leg in legs { @is_clear(leg) })
    and every at in 1..legs.size { share_a_square(legs[at - 1], legs[at]) }
}

spec fn Ways.is_clear(self, leg: Rect) -> Bool {
  (across, down) = common_extent(leg, @flight)
  is_inside(leg, @room) and min(across, down) <= 0
}

spec fn share_a_square(a: Rect, b: Rect) -> Bool {
  (across, down) = common_extent(a, b)
  across >= way_width and down >= way_width
}

// Whether a door's width of a wall lies along an area.
spec fn is_along(wall: Wall, area: Rect) -> Bool {
  match wall.axis {
    :horizontal => (wall.at == area.top or wall.at == area.bottom)
      and min(wall.to, area.right) - max(wall.from, area.left) >= door_width
    :vertical => (wall.at == area.left or wall.at == area.right)
      and min(wall.to, area.bottom) - max(wall.from, area.top) >= door_width
  }
}

pub spec fn is_on_edge(wall: Wall, room: Rect) -> Bool {
  match wall.axis {
    :horizontal => wall.at == room.top or wall.at == room.bottom
    :vertical => wall.at == room.left or wall.at == room.right
  }
}

pub spec fn Ways.can_walk_to(self, wall: Wall) -> Bool {
  any legs: List<Rect> { @is_walk(legs) and is_along(wall, legs[legs.size - 1]) }
}

// The distance from one side of the flight to that side of the room.
fn Ways.gap(self, side: Side) -> Int {
  match side {
    :north => @flight.top - @room.top
    :south => @room.bottom - @flight.bottom
    :west => @flight.left - @room.left
    :east => @room.right - @flight.right
  }
}

// Whether there's space for the square.
pub fn Ways.can_start(self) -> Bool { @gap(@start) >= way_width }

pub fn Ways.square(self) -> Rect {
  Rect { left, top, right, bottom, .. } = @flight
  match @start {
    :north => Rect { ..@room, left, right, top: top - way_width, bottom: top }
    :south => Rect { ..@room, left, right, top: bottom, bottom: bottom + way_width }
    :west => Rect { ..@room, top, bottom, left: left - way_width, right: left }
    :east => Rect { ..@room, top, bottom, left: right, right: right + way_width }
  }
}

// Whether I can get to the strip on one side of the flight. The far end takes a way past it.
fn Ways.is_open(self, side: Side) -> Bool {
  past = match @start {
    :north | :south => max(@gap(:west), @gap(:east))
    :west | :east => max(@gap(:north), @gap(:south))
  }

  @gap(side) >= way_width and (side != opposite(@start) or past >= way_width)
}

// The part of the room on one side of the flight, from wall to wall, if I can get to it.
fn Ways.strip(self, side: Side) -> Rect? {
  if not @is_open(side) { return none }

  match side {
    :north => Rect { ..@room, bottom: @flight.top }
    :south => Rect { ..@room, top: @flight.bottom }
    :west => Rect { ..@room, right: @flight.left }
    :east => Rect { ..@room, left: @flight.right }
  }
}

// The part of a wall where a door could open onto the strip on one side of the flight.
pub fn Ways.stretch(self, wall: Wall, side: Side) -> Wall? {
  strip = try @strip(side)
  (near, far) = match wall.axis {
    :horizontal => (strip.wall(:north), strip.wall(:south))
    :vertical => (strip.wall(:west), strip.wall(:east))
  }

  (from, to) = (max(wall.from, near.from), min(wall.to, near.to))
  if (wall.at == near.at or wall.at == far.at) and to - from >= door_width {
    Wall { ..wall, from, to }
  } else {
    none
  }
}

// Whether one of the room's walls, or a part of one, has a place for a door that I can walk to.
pub fn Ways.lead_to(self, wall: Wall) -> Bool {
  @stretch(wall, :north) is not none
    or @stretch(wall, :south) is not none
    or @stretch(wall, :west) is not none
    or @stretch(wall, :east) is not none
}
