// Picks the flight's place and the doors together, since each limits where the other can be.
import ./brief { Brief, Stairs }
import ./doors { Access, Door, connect, has_clear_door, is_reachable, open_air_routes }
import ./flight { Flight, is_flight_in, placements }
import ./geometry { Rect }

// Whether a flight is inside both of its rooms with its two squares, and leaves a way to the doors
// that there's no choice about: the front door, and those that were wished for.
pub spec fn has_space(flight: Flight, brief: Brief, rects: [Rect]) -> Bool {
  brief.stairs is some(stairs)
    and rects.get(stairs.lower) is some(lower)
    and rects.get(stairs.upper) is some(upper)
    and is_flight_in(flight, lower)
    and is_flight_in(flight, upper)
    and clears_fixed_doors(flight, brief, rects)
}

pub fn clears_fixed_doors(flight: Flight, brief: Brief, rects: [Rect]) -> Bool {
  if brief.has_stairs_in(brief.entrance)
      and rects.get(brief.entrance) is some(entrance)
      and not flight.ways_in(entrance).lead_to(entrance.wall(brief.berth.dock)) {
    return false
  }

  brief.wishes.all(wish => has_clear_door(wish, flight, brief, rects))
}

// A room that's out of reach anyway isn't held against the flight, since that's another flaw.
spec fn is_usable(flight: Flight, brief: Brief, rects: [Rect]) -> Bool {
  has_space(flight, brief, rects) and every room in 0..rects.size {
    if is_reachable(brief, rects, none, room) { is_reachable(brief, rects, flight, room) }
  }
}

pub spec fn has_place_for_stairs(brief: Brief, rects: [Rect]) -> Bool {
  any flight: Flight { is_usable(flight, brief, rects) }
}

pub data Stairway { flight: Flight, doors: List<Door> }

// `free` has the doors that would be picked if the flight took no space. They're kept if any place
// allows it, and otherwise as few routes as possible are sent through the open air.
pub fn find(brief: Brief, stairs: Stairs, rects: [Rect], free: Access) -> Stairway? {
  var flights = List<Flight>()
  for flight in placements(rects[stairs.lower], rects[stairs.upper], rects) {
    if not clears_fixed_doors(flight, brief, rects) { continue }
    if free.doors.all(door => door.is_clear_of(flight, brief, rects)) {
      return Stairway { flight, doors: free.doors }
    }

    flights.push(flight)
  }

  var detours = List<Stairway>()
  for flight in flights {
    access = connect(brief, rects, flight)
    if access.is_reached == free.is_reached {
      detours.push(Stairway { flight, doors: access.doors })
    }
  }

  detours.min_by(detour => open_air_routes(brief, detour.doors))
}
