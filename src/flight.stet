// The stairs are one straight flight, which lies wholly inside a room on each floor.
import ./geometry { Rect, Side, common_part, is_inside, opposite }
import ./spots { spots }
import ./ways { Ways }

pub const flight_width = 8
pub const flight_length = 24

// The flight rises toward its `head`, and its foot is on the opposite side.
pub data Flight { bounds: Rect, head: Side }

// I leave the flight by its foot on the lower floor, and by its head on the upper one.
pub fn Flight.ways_in(self, room: Rect) -> Ways {
  Ways { room, flight: @bounds, start: if room.level == :upper { @head } else { opposite(@head) } }
}

// Whether this is a whole flight, running either way, that's inside both rooms. `scale` is the size
// of a grid step.
pub spec fn is_flight_in(flight: Rect, a: Rect, b: Rect, scale: Int) -> Bool {
  (across, down) = (flight.right - flight.left, flight.bottom - flight.top)
  min(across, down) == flight_width * scale
    and max(across, down) == flight_length * scale
    and is_inside(flight, a)
    and is_inside(flight, b)
}

pub spec fn has_place(a: Rect, b: Rect) -> Bool {
  any flight: Rect { is_flight_in(flight, a, b, 1) }
}

pub fn flight_fits(a: Rect, b: Rect) -> Bool {
  claim result == has_place(a, b)

  well = common_part(a, b) else return false
  spec corner = Rect {
    ..well,
    right: min(well.right, well.left + flight_length),
    bottom: min(well.bottom, well.top + flight_length),
  }

  spec north_south = Rect { ..corner, right: min(well.right, well.left + flight_width) }
  spec west_east = Rect { ..corner, bottom: min(well.bottom, well.top + flight_width) }

  // If a flight fits anywhere, it fits in the north-west corner.
  prove has_place(a, b) == (is_flight_in(north_south, a, b, 1) or is_flight_in(west_east, a, b, 1))

  min(well.width(), well.height()) >= flight_width
    and max(well.width(), well.height()) >= flight_length
}

// The places to try for the flight in a picture, which include a clear one if there is any.
pub fn places(a: Rect, b: Rect, scale: Size, obstacles: [Rect]) -> List<Rect> {
  claim every flight in result { is_flight_in(flight, a, b, scale) }

  well = common_part(a, b) else return []
  (width, length) = (flight_width * scale, flight_length * scale)
  spots(well, width, length, obstacles) + spots(well, length, width, obstacles)
}

// Whether one of the flight's long sides is against a wall of this room.
pub fn runs_along_wall(flight: Rect, room: Rect) -> Bool {
  if flight.width() < flight.height() {
    flight.left == room.left or flight.right == room.right
  } else {
    flight.top == room.top or flight.bottom == room.bottom
  }
}
