// Picks the doors that connect a layout's rooms.
import ./brief { Brief, WallWish }
import ./flight { Flight }
import ./geometry { Rect, adjoin, shared_wall }

// A door between two rooms. `from` is the one that a visitor comes to first. The stairs count as a
// door, from their lower room to their upper one.
pub data Door { from: Size, to: Size }

pub fn Door.joins(self, a: Size, b: Size) -> Bool {
  (@from == a and @to == b) or (@from == b and @to == a)
}

// Whether these doors give a route from the entrance to `room` that never leads out of a private
// room. The route takes its doors in the order that they're listed.
pub spec fn reaches(brief: Brief, doors: [Door], room: Int) -> Bool {
  last = doors.last() else return room == brief.entrance
  earlier = doors[..doors.size - 1]
  reaches(brief, earlier, room)
    or (last.to == room and is_public(brief, last.from) and reaches(brief, earlier, last.from))
}

spec fn is_public(brief: Brief, room: Int) -> Bool {
  brief.rooms.get(room) is some(found) and not found.is_private
}

pub fn Door.is_stairs(self, brief: Brief) -> Bool {
  brief.stairs is some(stairs) and @from == stairs.lower and @to == stairs.upper
}

// Whether a door stands in a wall that its two rooms share, and that's long enough for it.
pub spec fn is_in_wall(door: Door, rects: [Rect]) -> Bool {
  door.from < rects.size and door.to < rects.size and adjoin(rects[door.from], rects[door.to])
}

// Whether I can walk to this door from the flight, if it's in a wall of one of the stairs' rooms.
pub fn Door.is_clear_of(self, flight: Flight?, brief: Brief, rects: [Rect]) -> Bool {
  placed = flight else return true
  if not brief.has_stairs_in(@from) and not brief.has_stairs_in(@to) { return true }

  (from, to) = (rects.get(@from) else return true, rects.get(@to) else return true)
  wall = shared_wall(from, to) else return true
  (not brief.has_stairs_in(@from) or placed.ways_in(from).lead_to(wall))
    and (not brief.has_stairs_in(@to) or placed.ways_in(to).lead_to(wall))
}

// Whether the stairs have a place is left to the sketch module, so that it's one flaw if they
// don't.
pub spec fn fits(brief: Brief, door: Door, rects: [Rect], flight: Flight?) -> Bool {
  if brief.forbids_door(door.from, door.to) { return false }
  (is_in_wall(door, rects) and door.is_clear_of(flight, brief, rects))
    or (door.is_stairs(brief) and door.from < rects.size and door.to < rects.size)
}

pub spec fn all_fit(brief: Brief, doors: [Door], rects: [Rect], flight: Flight?) -> Bool {
  every door in doors { fits(brief, door, rects, flight) }
}

// Whether any choice of doors at all could give a route to this room.
pub spec fn is_reachable(brief: Brief, rects: [Rect], flight: Flight?, room: Int) -> Bool {
  any route: List<Door> {
    all_fit(brief, route, rects, flight) and reaches(brief, route, room)
  }
}

// `doors` has one door for each room that can be reached, apart from the entrance.
pub data Access { doors: List<Door>, is_reached: List<Bool> }

// Whether this has all that `connect` claims, when it's given no flight.
pub spec fn Access.is_free_in(self, brief: Brief, rects: [Rect]) -> Bool {
  rects.size == brief.rooms.size
    and @is_reached.size == rects.size
    and all_fit(brief, @doors, rects, none)
    and (every door in @doors { @is_reached[door.to] })
    and every room, is_reached in @is_reached {
      is_reached == is_reachable(brief, rects, none, room)
        and (not is_reached or reaches(brief, @doors, room))
    }
}

// Grows a tree of doors from the entrance, always adding the least awkward door to a new room.
// With no `flight`, nothing stands in a door's way.
pub fn connect(brief: Brief, rects: [Rect], flight: Flight? = none) -> Access {
  require rects.size == brief.rooms.size
  claim result.is_reached.size == rects.size
  claim every room in 0..rects.size {
    if result.is_reached[room] { reaches(brief, result.doors, room) }
  }

  claim every door in result.doors {
    fits(brief, door, rects, flight) and result.is_reached[door.to]
  }

  // It gives up on a room only if no other choice of doors would reach it.
  claim every room in 0..rects.size {
    result.is_reached[room] == is_reachable(brief, rects, flight, room)
  }

  var doors = List<Door>(), is_reached = List.filled(rects.size, false)
  var offers = List<Offer>(), newest = brief.entrance
  doors.reserve(rects.size)
  offers.reserve(rects.size)
  loop {
    // Every door on offer leads out of a room that has been reached, and isn't private.
    invariant every offer in offers { can_add(brief, rects, flight, doors, offer.door) }
    invariant all_fit(brief, doors, rects, flight) and reaches(brief, doors, newest)

    // Every room that's one door from those reached so far is on offer.
    invariant newest == brief.entrance or is_reached[brief.entrance]
    invariant every to in 0..rects.size {
      if is_next(brief, rects, flight, is_reached, to) { is_on_offer(offers, to) }
    }

    is_reached[newest] = true
    update_offers(brief, rects, flight, is_reached, newest, edit offers)

    best = offers.min_by(offer => offer.awkwardness) else {
      prove every route: List<Door> { stays_within(brief, rects, flight, route, is_reached) } by {
        no_way_out(brief, rects, flight, route, is_reached)
      }

      return Access { doors, is_reached }
    }

    doors.push(best.door)
    newest = best.door.to
  }
}

// Withdraws the doors into a room that has just been reached, and offers those that lead on from
// it.
fn update_offers(
  brief: Brief,
  rects: [Rect],
  flight: Flight?,
  is_reached: [Bool],
  newest: Size,
  edit offers: List<Offer>,
) {
  proved require is_reached.size == rects.size, newest < rects.size
  claim every offer in offers {
    (old offers).has(offer)
      or (offer.door.from == newest and leads_on(brief, rects, flight, newest, offer.door.to))
  }

  claim every to, was_reached in is_reached {
    if not was_reached
        and to != newest
        and (is_on_offer(old offers, to) or leads_on(brief, rects, flight, newest, to)) {
      is_on_offer(offers, to)
    }
  }

  offers.retain(offer => offer.door.to != newest)
  if brief.rooms[newest].is_private { return }

  spec kept = offers
  for to, rect in rects {
    invariant every room in 0..rects.size {
      if is_on_offer(kept, room) { is_on_offer(offers, room) }
    }

    invariant every room in 0..to {
      if not is_reached[room]
          and adjoin(rects[newest], rects[room])
          and Door { from: newest, to: room }.is_clear_of(flight, brief, rects) {
        brief.forbids_door(newest, room) or is_on_offer(offers, room)
      }
    }

    if not is_reached[to] and adjoin(rects[newest], rect) {
      door = Door { from: newest, to }
      if door.is_clear_of(flight, brief, rects) { offer_if_allowed(brief, door, edit offers) }
    }
  }

  if brief.stairs is some(stairs) and stairs.lower == newest and not is_reached[stairs.upper] {
    offer_if_allowed(brief, Door { from: newest, to: stairs.upper }, edit offers)
  }
}

fn offer_if_allowed(brief: Brief, door: Door, edit offers: List<Offer>) {
  claim every offer in offers {
    (old offers).has(offer) or (offer.door == door and not brief.forbids_door(door.from, door.to))
  }

  claim every room: Size {
    if is_on_offer(old offers, room) { is_on_offer(offers, room) }
  }

  claim brief.forbids_door(door.from, door.to) or is_on_offer(offers, door.to)

  wish = brief.wall_wish(door.from, door.to)
  if wish != :solid {
    offers.push(Offer { door, awkwardness: awkwardness(brief, door, wish) })
  }
}

spec fn leads_on(brief: Brief, rects: [Rect], flight: Flight?, from: Size, to: Size) -> Bool {
  is_public(brief, from) and fits(brief, Door { from, to }, rects, flight)
}

// Whether a room hasn't been reached, but could be with one more door.
spec fn is_next(
  brief: Brief,
  rects: [Rect],
  flight: Flight?,
  is_reached: [Bool],
  to: Size,
) -> Bool {
  is_reached.get(to) == false and any from in 0..is_reached.size {
    is_reached[from] and leads_on(brief, rects, flight, from, to)
  }
}

spec fn is_on_offer(offers: [Offer], room: Size) -> Bool {
  offers.any(offer => offer.door.to == room)
}

spec fn stays_within(
  brief: Brief,
  rects: [Rect],
  flight: Flight?,
  route: [Door],
  is_reached: [Bool],
) -> Bool {
  every room, is_within in is_reached {
    if all_fit(brief, route, rects, flight) and reaches(brief, route, room) { is_within }
  }
}

// If some rooms include the entrance, and no door could lead on from them, no route leaves them.
proof fn no_way_out(
  brief: Brief,
  rects: [Rect],
  flight: Flight?,
  route: [Door],
  is_reached: [Bool],
) {
  require is_reached.size == rects.size, rects.size == brief.rooms.size, is_reached[brief.entrance]
  require every room in 0..rects.size { not is_next(brief, rects, flight, is_reached, room) }
  claim stays_within(brief, rects, flight, route, is_reached)

  if route.size > 0 {
    no_way_out(brief, rects, flight, route[..route.size - 1], is_reached)
  }
}

// A door that could be added next.
data Offer { door: Door, awkwardness: Int }

spec fn can_add(brief: Brief, rects: [Rect], flight: Flight?, doors: [Door], door: Door) -> Bool {
  fits(brief, door, rects, flight)
    and is_public(brief, door.from)
    and reaches(brief, doors, door.from)
}

// A room below this size is more of a closet than a passage.
const passage_square_meters = 5

fn awkwardness(brief: Brief, door: Door, wish: WallWish) -> Int {
  // This is the last resort. A shared room goes first, since it may lead on to the private one.
  if wish == :solid_if_possible {
    return if brief.rooms[door.to].is_private { 7 } else { 6 }
  }

  if leads_indoors(brief, door) { return 5 }
  if wish == :door { return 0 }

  // The head of the stairs is the upper floor's entrance.
  if door.from == brief.entrance or brief.stairs?.upper == door.from { return 1 }
  if brief.rooms[door.from].square_meters >= passage_square_meters { 2 } else { 3 }
}

// Whether a visitor would have to cross the open air to get to this door's indoor room.
fn leads_indoors(brief: Brief, door: Door) -> Bool {
  brief.rooms[door.from].is_outdoor and not brief.rooms[door.to].is_outdoor
}

pub fn open_air_routes(brief: Brief, doors: [Door]) -> Size {
  doors.count(door => leads_indoors(brief, door))
}
