part of flight

// The nearest stop at or before `at`.
spec fn stop_before(at: Int, first: Int, rects: [Rect], side: Side) -> Int {
  claim if first <= at {
    first <= result <= at and is_stop(result, first, rects, side)
  }

  claim every rect in rects {
    if rect.wall(side).at + way_width <= at { rect.wall(side).at + way_width <= result }
  }

  last = rects.last() else return first
  earlier = stop_before(at, first, rects[..rects.size - 1], side)
  stop = last.wall(side).at + way_width
  if stop <= at { max(earlier, stop) } else { earlier }
}

// Whether `moved` is no further east or south than `flight`, and hasn't been slid past a stop.
pub spec fn is_slid_from(moved: Flight, flight: Flight, rects: [Rect]) -> Bool {
  moved.head == flight.head
    and moved.bounds.left <= flight.bounds.left
    and moved.bounds.top <= flight.bounds.top
    and every rect in rects {
      (rect.left + way_width > flight.bounds.left or rect.left + way_width <= moved.bounds.left)
        and (rect.top + way_width > flight.bounds.top or rect.top + way_width <= moved.bounds.top)
    }
}

pub spec fn slid(flight: Flight, lower: Rect, upper: Rect, rects: [Rect]) -> Flight {
  claim if rects.has(lower)
      and rects.has(upper)
      and is_flight_in(flight, lower)
      and is_flight_in(flight, upper) {
    is_at_stops(result, lower, upper, rects) and is_slid_from(result, flight, rects)
  }

  if not (is_flight_in(flight, lower) and is_flight_in(flight, upper)) { return flight }

  left = stop_before(flight.bounds.left, max(lower.left, upper.left), rects, :west)
  top = stop_before(flight.bounds.top, max(lower.top, upper.top), rects, :north)
  (right, bottom) = (left + flight.bounds.width(), top + flight.bounds.height())
  Flight { bounds: Rect { left, top, right, bottom }, head: flight.head }
}

// A wall of the room that begins where some room does is as easy to reach after the slide.
pub proof fn sliding_keeps_ways(
  moved: Flight,
  flight: Flight,
  room: Rect,
  wall: Wall,
  rects: [Rect],
) {
  require is_flight_in(moved, room), is_flight_in(flight, room), is_slid_from(moved, flight, rects)
  require rects.has(room)
  require match wall.axis {
    :horizontal => (wall.at == room.top or wall.at == room.bottom)
      and any rect in rects { wall.from == rect.left }
    :vertical => (wall.at == room.left or wall.at == room.right)
      and any rect in rects { wall.from == rect.top }
  }

  claim if flight.ways_in(room).lead_to(wall) { moved.ways_in(room).lead_to(wall) }
}
