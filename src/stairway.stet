// Picks the flight's place and the doors together, since each limits where the other can be.
part proofs/stairway

import ./brief { Brief, Stairs }
import ./doors { Access, Door, all_fit, connect, is_reachable, open_air_routes, reaches }
import ./flight {
  Flight, is_at_stops, is_flight_in, is_slid_from, placements, slid, sliding_keeps_ways,
}
import ./geometry { Rect, Wall, adjoin, shared_wall }
import ./ways { Ways, is_on_edge, lead_to_what_walks_do }
import ./wished_doors { count_given_up, is_door_blocked }

// Whether a flight is inside both of its rooms, with its two squares.
pub spec fn has_space(flight: Flight, brief: Brief, rects: [Rect]) -> Bool {
  brief.stairs is some(stairs)
    and rects.get(stairs.lower) is some(lower)
    and rects.get(stairs.upper) is some(upper)
    and is_flight_in(flight, lower)
    and is_flight_in(flight, upper)
}

// Whether it leaves a way to the doors that there's no choice about: the front door, and those of
// essential wishes.
pub fn clears_fixed_doors(flight: Flight, brief: Brief, rects: [Rect]) -> Bool {
  clears_front_door(flight, brief, rects) and not brief.wishes.any(wish => {
    wish.is_essential and is_door_blocked(wish, flight, brief, rects)
  })
}

fn clears_front_door(flight: Flight, brief: Brief, rects: [Rect]) -> Bool {
  if not brief.has_stairs_in(brief.entrance) { return true }

  entrance = rects.get(brief.entrance) else return true
  flight.ways_in(entrance).lead_to(entrance.wall(brief.berth.dock))
}

// A room that's out of reach anyway isn't held against the flight, since that's another flaw.
spec fn is_usable(flight: Flight, brief: Brief, rects: [Rect]) -> Bool {
  has_space(flight, brief, rects)
    and clears_fixed_doors(flight, brief, rects)
    and every room in 0..rects.size {
      if is_reachable(brief, rects, none, room) { is_reachable(brief, rects, flight, room) }
    }
}

pub spec fn has_place_for_stairs(brief: Brief, rects: [Rect]) -> Bool {
  any flight: Flight { is_usable(flight, brief, rects) }
}

pub data Stairway { flight: Flight, doors: List<Door> }

// Whether I can get from the flight to each door, and the doors reach every room that `free` does.
pub spec fn Stairway.serves(self, brief: Brief, rects: [Rect], free: Access) -> Bool {
  has_space(@flight, brief, rects)
    and clears_fixed_doors(@flight, brief, rects)
    and all_fit(brief, @doors, rects, @flight)
    and every room, is_reached in free.is_reached {
      if is_reached { reaches(brief, @doors, room) }
    }
}

// `free` has the doors that would be picked if the flight took no space. They're kept if any place
// allows both them and every wished door. Otherwise the doors are picked again, around the flight.
pub fn find(brief: Brief, stairs: Stairs, rects: [Rect], free: Access) -> Stairway? {
  proved require brief.stairs == stairs, free.is_free_in(brief, rects)
  claim if result is some(found) { found.serves(brief, rects, free) }

  // It gives up only if no place at all would do, with any choice of doors.
  claim (result is not none) == has_place_for_stairs(brief, rects)

  (lower, upper) = (rects[stairs.lower], rects[stairs.upper])
  places = placements(lower, upper, rects)
  prove every flight: Flight {
    if is_usable(flight, brief, rects) {
      any place in places { is_usable(place, brief, rects) }
    }
  } by {
    spec moved = slid(flight, lower, upper, rects)
    sliding_keeps_use(moved, flight, brief, rects)
  }

  keep_doors(places, brief, rects, free) else move_doors(places, brief, rects, free)
}

// Takes the first place that's in no door's way.
fn keep_doors(places: [Flight], brief: Brief, rects: [Rect], free: Access) -> Stairway? {
  proved require free.is_free_in(brief, rects)
  proved require every place in places { has_space(place, brief, rects) }
  claim if result is some(found) {
    found.serves(brief, rects, free) and is_usable(found.flight, brief, rects)
  }

  for flight in places {
    if free.doors.all(door => door.is_clear_of(flight, brief, rects))
        and not brief.wishes.any(wish => is_door_blocked(wish, flight, brief, rects))
        and clears_front_door(flight, brief, rects) {
      return Stairway { flight, doors: free.doors }
    }
  }

  none
}

// Costs are compared by their wishes first.
data Cost { wishes_given_up: Size, open_air_routes: Size }

Cost is Ordered

data Detour { stairway: Stairway, cost: Cost }

// Takes the first of the places whose doors cost least.
fn move_doors(places: [Flight], brief: Brief, rects: [Rect], free: Access) -> Stairway? {
  proved require free.is_free_in(brief, rects)
  proved require every place in places { has_space(place, brief, rects) }
  claim match result {
    some(found) => found.serves(brief, rects, free) and is_usable(found.flight, brief, rects)
    none => every place in places { not is_usable(place, brief, rects) }
  }

  var best: Detour? = none
  for flight in places {
    invariant if best?.stairway is some(found) {
      found.serves(brief, rects, free) and is_usable(found.flight, brief, rects)
    }

    if not clears_fixed_doors(flight, brief, rects) { continue }
    if shuts_in_a_room(flight, brief, rects, free) { continue }
    if best is some(rival) and rival.cost <= least_cost(flight, brief, rects, free) { continue }

    detour = detour_around(flight, brief, rects, free) else continue
    if best is some(rival) and rival.cost <= detour.cost { continue }
    best = detour
  }

  best?.stairway
}

// Picks the doors again, or returns none if the flight cuts off a room.
fn detour_around(flight: Flight, brief: Brief, rects: [Rect], free: Access) -> Detour? {
  proved require free.is_free_in(brief, rects)
  proved require has_space(flight, brief, rects), clears_fixed_doors(flight, brief, rects)
  claim (result is not none) == is_usable(flight, brief, rects)
  claim if result?.stairway is some(found) {
    found.flight == flight and found.serves(brief, rects, free)
  }

  access = connect(brief, rects, flight)
  if access.is_reached != free.is_reached { return none }

  cost = Cost {
    wishes_given_up: count_given_up(brief, rects, access.doors, flight),
    open_air_routes: open_air_routes(brief, access.doors),
  }

  Detour { stairway: Stairway { flight, doors: access.doors }, cost }
}

// No detour around this flight costs less, since it can't save a wall that had to be opened anyway.
fn least_cost(flight: Flight, brief: Brief, rects: [Rect], free: Access) -> Cost {
  Cost { wishes_given_up: count_given_up(brief, rects, free.doors, flight), open_air_routes: 0 }
}

// Whether the flight blocks a room's door, and leaves it no other wall to be entered by. That's why
// most places fail, and it's quicker to tell than by picking all of the doors again.
fn shuts_in_a_room(flight: Flight, brief: Brief, rects: [Rect], free: Access) -> Bool {
  proved require free.is_free_in(brief, rects)
  claim if result { not is_usable(flight, brief, rects) }

  free.doors.any(door => {
    not door.is_clear_of(flight, brief, rects) and not has_way_in(door.to, flight, brief, rects)
  })
}

fn has_way_in(to: Size, flight: Flight, brief: Brief, rects: [Rect]) -> Bool {
  proved require rects.size == brief.rooms.size, to < rects.size
  claim if is_reachable(brief, rects, flight, to) { result } by {
    prove every route: List<Door> {
      if reaches(brief, route, to) { has_last_door(brief, route, to) }
    } by {
      route_has_last_door(brief, route, to)
    }
  }

  for from, rect in rects {
    if brief.rooms[from].is_private or not adjoin(rect, rects[to]) { continue }
    if Door { from, to }.is_clear_of(flight, brief, rects) { return true }
  }

  to == brief.entrance or brief.stairs?.upper == to
}
