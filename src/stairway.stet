// Picks the flight's place and the doors together, since each limits where the other can be.
part proofs/stairway

import ./brief { Brief, Stairs }
import ./doors { Access, Door, all_fit, connect, is_reachable, open_air_routes, reaches }
import ./flight {
  Flight, is_at_stops, is_flight_in, is_slid_from, placements, slid, sliding_keeps_ways,
}
import ./geometry { Rect, Wall, adjoin, shared_wall }
import ./ways { Ways, is_on_edge, lead_to_what_walks_do }
import ./wished_doors { count_given_up, is_door_blocked }

// Whether a flight is inside both of its rooms with its two squares, and leaves a way to the doors
// that there's no choice about: the front door, and those of essential wishes.
pub spec fn has_space(flight: Flight, brief: Brief, rects: [Rect]) -> Bool {
  brief.stairs is some(stairs)
    and rects.get(stairs.lower) is some(lower)
    and rects.get(stairs.upper) is some(upper)
    and is_flight_in(flight, lower)
    and is_flight_in(flight, upper)
    and clears_fixed_doors(flight, brief, rects)
}

pub fn clears_fixed_doors(flight: Flight, brief: Brief, rects: [Rect]) -> Bool {
  if brief.has_stairs_in(brief.entrance)
      and rects.get(brief.entrance) is some(entrance)
      and not flight.ways_in(entrance).lead_to(entrance.wall(brief.berth.dock)) {
    return false
  }

  not brief.wishes.any(wish => wish.is_essential and is_door_blocked(wish, flight, brief, rects))
}

// A room that's out of reach anyway isn't held against the flight, since that's another flaw.
spec fn is_usable(flight: Flight, brief: Brief, rects: [Rect]) -> Bool {
  has_space(flight, brief, rects) and every room in 0..rects.size {
    if is_reachable(brief, rects, none, room) { is_reachable(brief, rects, flight, room) }
  }
}

pub spec fn has_place_for_stairs(brief: Brief, rects: [Rect]) -> Bool {
  any flight: Flight { is_usable(flight, brief, rects) }
}

pub data Stairway { flight: Flight, doors: List<Door> }

// Whether I can get from the flight to each door, and the doors reach every room that `free` does.
pub spec fn Stairway.serves(self, brief: Brief, rects: [Rect], free: Access) -> Bool {
  has_space(@flight, brief, rects)
    and all_fit(brief, @doors, rects, @flight)
    and every room, is_reached in free.is_reached {
      if is_reached { reaches(brief, @doors, room) }
    }
}

// `free` has the doors that would be picked if the flight took no space. They're kept if any place
// allows both them and every wished door. Otherwise it gives up the fewest wishes, and then sends
// the fewest routes through the open air.
pub fn find(brief: Brief, stairs: Stairs, rects: [Rect], free: Access) -> Stairway? {
  proved require brief.stairs == stairs, free.is_free_in(brief, rects)
  claim if result is some(found) { found.serves(brief, rects, free) }

  // It gives up only if no place at all would do, with any choice of doors.
  claim (result is not none) == has_place_for_stairs(brief, rects)

  (lower, upper) = (rects[stairs.lower], rects[stairs.upper])
  places = placements(lower, upper, rects)
  prove every flight: Flight {
    if is_usable(flight, brief, rects) {
      any place in places { is_usable(place, brief, rects) }
    }
  } by {
    spec moved = slid(flight, lower, upper, rects)
    sliding_keeps_use(moved, flight, brief, rects)
  }

  var flights = List<Flight>()
  for at, flight in places {
    invariant every kept in flights { has_space(kept, brief, rects) }
    invariant every place in places[..at] {
      if has_space(place, brief, rects) { flights.has(place) }
    }

    if not clears_fixed_doors(flight, brief, rects) { continue }
    if free.doors.all(door => door.is_clear_of(flight, brief, rects))
        and not brief.wishes.any(wish => is_door_blocked(wish, flight, brief, rects)) {
      prove all_fit(brief, free.doors, rects, flight)
      return Stairway { flight, doors: free.doors }
    }

    flights.push(flight)
  }

  var best: Stairway? = none, least = (0, 0)
  for at, flight in flights {
    invariant if best is some(found) {
      found.serves(brief, rects, free) and is_usable(found.flight, brief, rects)
    }

    invariant if best is none {
      every tried in flights[..at] { not is_usable(tried, brief, rects) }
    }

    if shuts_in_a_room(flight, brief, rects, free) { continue }

    // No flight can save a wall that had to be opened without it.
    if best is not none and least <= (Int(count_given_up(brief, rects, free.doors, flight)), 0) {
      continue
    }

    access = connect(brief, rects, flight)
    prove every route: List<Door> {
      if all_fit(brief, route, rects, flight) { all_fit(brief, route, rects, none) }
    }

    prove every room in 0..rects.size {
      if access.is_reached[room] { free.is_reached[room] }
    }

    prove (access.is_reached == free.is_reached) == is_usable(flight, brief, rects)
    if access.is_reached != free.is_reached { continue }

    detour = Stairway { flight, doors: access.doors }
    cost = (
      Int(count_given_up(brief, rects, detour.doors, flight)),
      Int(open_air_routes(brief, detour.doors)),
    )
    if best is none or cost < least {
      best = detour
      least = cost
    }
  }

  best
}

// Whether the flight blocks a room's door, and leaves it no other wall to be entered by. That's why
// most places fail, and it's quicker to tell than by picking all of the doors again.
fn shuts_in_a_room(flight: Flight, brief: Brief, rects: [Rect], free: Access) -> Bool {
  proved require free.is_free_in(brief, rects)
  claim if result { not is_usable(flight, brief, rects) }

  free.doors.any(door => {
    not door.is_clear_of(flight, brief, rects) and not has_way_in(door.to, flight, brief, rects)
  })
}

fn has_way_in(to: Size, flight: Flight, brief: Brief, rects: [Rect]) -> Bool {
  proved require rects.size == brief.rooms.size, to < rects.size
  claim if is_reachable(brief, rects, flight, to) { result } by {
    prove every route: List<Door> {
      if reaches(brief, route, to) { has_last_door(brief, route, to) }
    } by {
      route_has_last_door(brief, route, to)
    }
  }

  for from, rect in rects {
    if brief.rooms[from].is_private or not adjoin(rect, rects[to]) { continue }
    if Door { from, to }.is_clear_of(flight, brief, rects) { return true }
  }

  to == brief.entrance or brief.stairs?.upper == to
}
