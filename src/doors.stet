// Picks the doors that connect a layout's rooms.
import ./brief { Brief, Wish }
import ./geometry { Rect, adjoin }

// A door between two rooms. `from` is the one that a visitor comes to first.
pub data Door { from: Size, to: Size }

pub fn Door.joins(self, a: Size, b: Size) -> Bool {
  (@from == a and @to == b) or (@from == b and @to == a)
}

// Whether these doors give a route from the entrance to `room` that never leads out of a private
// room. The route takes its doors in the order that they're listed.
pub spec fn reaches(brief: Brief, doors: [Door], room: Int) -> Bool {
  last = doors.last() else return room == brief.entrance
  earlier = doors[..doors.size - 1]
  reaches(brief, earlier, room)
    or (last.to == room and is_public(brief, last.from) and reaches(brief, earlier, last.from))
}

spec fn is_public(brief: Brief, room: Int) -> Bool {
  brief.rooms.get(room) is some(found) and not found.is_private
}

// Whether a door stands in a wall that its two rooms share, and that's long enough for it.
pub spec fn fits(door: Door, rects: [Rect]) -> Bool {
  door.from < rects.size and door.to < rects.size and adjoin(rects[door.from], rects[door.to])
}

// `doors` has one door for each room that can be reached, apart from the entrance.
pub data Access { doors: List<Door>, is_reached: List<Bool> }

// Grows a tree of doors from the entrance, always adding the least awkward door to a new room.
pub fn connect(brief: Brief, rects: [Rect]) -> Access {
  require rects.size == brief.rooms.size
  claim result.is_reached.size == rects.size
  claim every room in 0..rects.size {
    if result.is_reached[room] { reaches(brief, result.doors, room) }
  }

  claim every door in result.doors { fits(door, rects) }

  var doors = List<Door>(), is_reached = List.filled(rects.size, false)
  var offers = List<Offer>(), newest = brief.entrance
  loop {
    // Every door on offer leads out of a room that has been reached, and isn't private.
    invariant every offer in offers { can_add(brief, rects, doors, offer.door) }

    is_reached[newest] = true
    offers.retain(offer => offer.door.to != newest)
    if not brief.rooms[newest].is_private {
      for to, rect in rects {
        if not is_reached[to] and adjoin(rects[newest], rect) {
          door = Door { from: newest, to }
          offers.push(Offer { door, awkwardness: awkwardness(brief, door) })
        }
      }
    }

    best = offers.min_by(offer => offer.awkwardness) else return Access { doors, is_reached }
    doors.push(best.door)
    newest = best.door.to
  }
}

// A door that could be added next.
data Offer { door: Door, awkwardness: Int }

spec fn can_add(brief: Brief, rects: [Rect], doors: [Door], door: Door) -> Bool {
  fits(door, rects) and is_public(brief, door.from) and reaches(brief, doors, door.from)
}

// A room below this size is more of a closet than a passage.
const passage_square_meters = 5

fn awkwardness(brief: Brief, door: Door) -> Int {
  if leads_indoors(brief, door) { return 5 }
  if brief.wishes_to_adjoin(door.from, door.to) { return 0 }
  if door.from == brief.entrance { return 1 }
  if brief.rooms[door.from].square_meters >= passage_square_meters { 2 } else { 3 }
}

// Whether a visitor would have to cross the open air to get to this door's indoor room.
pub fn leads_indoors(brief: Brief, door: Door) -> Bool {
  brief.rooms[door.from].is_outdoor and not brief.rooms[door.to].is_outdoor
}

// Whether there's a door for this wish, if it asks for two rooms to adjoin and they do.
pub spec fn has_wished_door(wish: Wish, rects: [Rect], doors: [Door]) -> Bool {
  :adjoins(other) = wish.want else return true
  not fits(Door { from: wish.room, to: other }, rects) or any door in doors {
    (door.from == wish.room and door.to == other) or (door.from == other and door.to == wish.room)
  }
}

// Gives a door to any two rooms that adjoin as was wished, and don't have one yet.
pub fn add_wished_doors(brief: Brief, rects: [Rect], edit doors: List<Door>) {
  claim every room: Int {
    if reaches(brief, old doors, room) { reaches(brief, doors, room) }
  }

  claim if every door in old doors { fits(door, rects) } {
    every door in doors { fits(door, rects) }
  }

  claim every wish in brief.wishes { has_wished_door(wish, rects, doors) }

  for wish in brief.wishes {
    :adjoins(other) = wish.want else continue
    if doors.any(door => door.joins(wish.room, other)) { continue }
    if adjoin(rects[wish.room], rects[other]) { doors.push(Door { from: wish.room, to: other }) }
  }
}
