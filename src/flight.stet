// The stairs are one straight flight, which lies wholly inside a room on each floor.
import ./geometry { Rect, common_part }

pub const flight_width = 8
pub const flight_length = 24

// Whether this is a whole flight, running either way, that's inside both rooms. `scale` is the size
// of a grid step.
pub spec fn is_flight_in(flight: Rect, a: Rect, b: Rect, scale: Int) -> Bool {
  (across, down) = (flight.right - flight.left, flight.bottom - flight.top)
  min(across, down) == flight_width * scale
    and max(across, down) == flight_length * scale
    and is_inside(flight, a)
    and is_inside(flight, b)
}

spec fn is_inside(flight: Rect, room: Rect) -> Bool {
  room.left <= flight.left
    and flight.right <= room.right
    and room.top <= flight.top
    and flight.bottom <= room.bottom
}

pub spec fn has_place(a: Rect, b: Rect) -> Bool {
  any flight: Rect { is_flight_in(flight, a, b, 1) }
}

pub fn flight_fits(a: Rect, b: Rect) -> Bool {
  claim result == has_place(a, b)

  well = common_part(a, b) else return false
  min(well.width(), well.height()) >= flight_width
    and max(well.width(), well.height()) >= flight_length
}
