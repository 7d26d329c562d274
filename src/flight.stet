// The stairs are one straight flight, which lies wholly inside a room on each floor.
part proofs/flight

import ./geometry { Rect, Side, Wall, common_part, is_inside, opposite }
import ./ways { Ways, way_width }

pub const flight_width = 8
pub const flight_length = 24

// The flight rises toward its `head`, and its foot is on the opposite side.
pub data Flight { bounds: Rect, head: Side }

// I leave the flight by its foot on the lower floor, and by its head on the upper one.
pub fn Flight.ways_in(self, room: Rect) -> Ways {
  Ways { room, flight: @bounds, start: if room.level == :upper { @head } else { opposite(@head) } }
}

// Whether this is a whole flight that's inside the room, and so is the square beyond its end there.
pub spec fn is_flight_in(flight: Flight, room: Rect) -> Bool {
  (across, down) = (flight.bounds.width(), flight.bounds.height())
  flight.ways_in(room).are_in_room() and match flight.head {
    :north | :south => across == flight_width and down == flight_length
    :west | :east => across == flight_length and down == flight_width
  }
}

// The places that are worth trying for the flight, given all of the home's rooms.
pub fn placements(lower: Rect, upper: Rect, rects: [Rect]) -> List<Flight> {
  claim every flight in result { is_flight_in(flight, lower) and is_flight_in(flight, upper) }
  claim every flight: Flight {
    if is_at_stops(flight, lower, upper, rects) { result.has(flight) }
  }

  var flights = List<Flight>()
  for head in Side.all { add_placements(head, lower, upper, rects, edit flights) }
  flights
}

fn add_placements(head: Side, lower: Rect, upper: Rect, rects: [Rect], edit flights: List<Flight>) {
  claim every flight in flights {
    (old flights).has(flight) or (is_flight_in(flight, lower) and is_flight_in(flight, upper))
  }

  claim every flight in old flights { flights.has(flight) }
  claim every flight: Flight {
    if flight.head == head and is_at_stops(flight, lower, upper, rects) { flights.has(flight) }
  }

  well = common_part(lower, upper) else return
  (width, height) = match head {
    :north | :south => (flight_width, flight_length)
    :west | :east => (flight_length, flight_width)
  }

  if well.width() < width or well.height() < height { return }

  lefts = stops(well.left, well.right - width, rects, :west)
  tops = stops(well.top, well.bottom - height, rects, :north)
  for column, left in lefts {
    invariant every flight: Flight {
      if flight.head == head
          and is_at_stops(flight, lower, upper, rects)
          and lefts[..column].has(flight.bounds.left) {
        flights.has(flight)
      }
    }

    for row, top in tops {
      invariant every flight in flights {
        (old flights).has(flight) or (is_flight_in(flight, lower) and is_flight_in(flight, upper))
      }

      invariant every flight: Flight {
        if flight.head == head
            and is_at_stops(flight, lower, upper, rects)
            and (lefts[..column].has(flight.bounds.left)
              or (flight.bounds.left == left and tops[..row].has(flight.bounds.top))) {
          flights.has(flight)
        }
      }

      bounds = Rect { left, top, right: left + width, bottom: top + height }
      placed = Flight { bounds, head }
      if placed.ways_in(lower).can_start() and placed.ways_in(upper).can_start() {
        flights.push(placed)
      }
    }
  }
}

// Sliding a flight west or north only takes space from that `side`. It does no harm until it
// leaves less than a way's width between the flight and where some room begins. The last stop is
// only there so that the flight can be drawn against the far wall.
fn stops(first: Size, last: Size, rects: [Rect], side: Side) -> List<Size> {
  require first <= last
  claim every stop in result { first <= stop <= last }
  claim every stop in first..=last {
    if is_stop(stop, first, rects, side) { result.has(stop) }
  }

  var found: List<Size> = [first]
  for rect in rects {
    stop = rect.wall(side).at + way_width
    if first < stop <= last { found.push_unique(stop) }
  }

  found.push_unique(last)
  found
}

spec fn is_stop(at: Int, first: Int, rects: [Rect], side: Side) -> Bool {
  at == first or any rect in rects { at == rect.wall(side).at + way_width }
}

// Whether a flight is in both rooms, and has been slid as far west and north as does no harm.
pub spec fn is_at_stops(flight: Flight, lower: Rect, upper: Rect, rects: [Rect]) -> Bool {
  is_flight_in(flight, lower)
    and is_flight_in(flight, upper)
    and flight.bounds.level == :lower
    and is_stop(flight.bounds.left, max(lower.left, upper.left), rects, :west)
    and is_stop(flight.bounds.top, max(lower.top, upper.top), rects, :north)
}

// Whether one of the flight's long sides is against a wall of this room.
pub fn runs_along_wall(flight: Rect, room: Rect) -> Bool {
  if flight.width() < flight.height() {
    flight.left == room.left or flight.right == room.right
  } else {
    flight.top == room.top or flight.bottom == room.bottom
  }
}
