// The stairs are one straight flight, which lies wholly inside a room on each floor.
import ./geometry { Rect, Side, common_part, is_inside, opposite }
import ./ways { Ways, way_width }

pub const flight_width = 8
pub const flight_length = 24

// The flight rises toward its `head`, and its foot is on the opposite side.
pub data Flight { bounds: Rect, head: Side }

// I leave the flight by its foot on the lower floor, and by its head on the upper one.
pub fn Flight.ways_in(self, room: Rect) -> Ways {
  Ways { room, flight: @bounds, start: if room.level == :upper { @head } else { opposite(@head) } }
}

// Whether this is a whole flight that's inside the room, and so is the square beyond its end there.
pub spec fn is_flight_in(flight: Flight, room: Rect) -> Bool {
  (across, down) = (flight.bounds.width(), flight.bounds.height())
  flight.ways_in(room).are_in_room() and match flight.head {
    :north | :south => across == flight_width and down == flight_length
    :west | :east => across == flight_length and down == flight_width
  }
}

// The places that are worth trying for the flight, given all of the home's rooms.
pub fn placements(lower: Rect, upper: Rect, rects: [Rect]) -> List<Flight> {
  claim every flight in result { is_flight_in(flight, lower) and is_flight_in(flight, upper) }

  well = common_part(lower, upper) else return []
  var flights = List<Flight>()
  for head in Side.all {
    (width, height) = match head {
      :north | :south => (flight_width, flight_length)
      :west | :east => (flight_length, flight_width)
    }

    if well.width() < width or well.height() < height { continue }
    lefts = stops(well.left, well.right - width, rects, rect => rect.left)
    tops = stops(well.top, well.bottom - height, rects, rect => rect.top)
    for left in lefts {
      for top in tops {
        bounds = Rect { left, top, right: left + width, bottom: top + height }
        flight = Flight { bounds, head }
        if flight.ways_in(lower).can_start() and flight.ways_in(upper).can_start() {
          flights.push(flight)
        }
      }
    }
  }

  flights
}

// Sliding a flight west or north only takes space from those sides. It does no harm until it
// leaves less than a way's width between the flight and where some room begins. The last stop is
// only there so that the flight can be drawn against the far wall.
fn stops(first: Size, last: Size, rects: [Rect], edge: fn(Rect) -> Size) -> List<Size> {
  var found: List<Size> = [first]
  for rect in rects {
    if first < edge(rect) + way_width <= last { found.push_unique(edge(rect) + way_width) }
  }

  found.push_unique(last)
  found
}

// Whether one of the flight's long sides is against a wall of this room.
pub fn runs_along_wall(flight: Rect, room: Rect) -> Bool {
  if flight.width() < flight.height() {
    flight.left == room.left or flight.right == room.right
  } else {
    flight.top == room.top or flight.bottom == room.bottom
  }
}
