// A layout with its doors, that's fit to show to the buyers. Only a Sketch can be drawn, so the
// search that proposes layouts doesn't have to be trusted.
import ./brief { Brief, Wish, walls_allow }
import ./doors { Door, all_fit, connect, fits, is_reachable, reaches }
import ./flight { Flight, placements }
import ./geometry { Axis, Rect, Wall, door_width, lies_along, separates, shared_wall }
import ./layout { Layout, wall_has_one_pair }
import ./stairway { clears_fixed_doors, has_place_for_stairs, has_space }
import ./ways { is_on_edge, lead_to_what_walks_do }
import ./wished_doors { add_wished_doors, fulfills, is_door_blocked, is_door_left_out, is_met }

// `verdicts` says, for each of the brief's wishes, whether it's met. `flight` is a place for the
// stairs that suits these doors, though others may too.
pub type Sketch {
  pub readonly brief: Brief,
  pub readonly layout: Layout,
  pub readonly doors: List<Door>,
  pub readonly flight: Flight?,
  pub readonly verdicts: List<Bool>,
}
  claim @layout.rects.size == @brief.rooms.size and @verdicts.size == @brief.wishes.size

  // Every room is there, on its own floor, and is at least as wide as a door.
  claim every room, rect in @layout.rects { rect.level == @brief.rooms[room].level }
  claim every rect in @layout.rects { rect.width() >= door_width and rect.height() >= door_width }

  // The entrance has a wall on the dock, for the front door.
  claim lies_along(@layout.rects[@brief.entrance], @layout.outline, @brief.berth.dock)

  // The flight and its two squares are inside its rooms, and I can walk to the front door.
  claim (@flight is none) == (@brief.stairs is none)
  claim if @flight is some(flight) {
    has_space(flight, @brief, @layout.rects) and clears_fixed_doors(flight, @brief, @layout.rects)
  }

  // Every room can be reached, by real doors and the stairs, without passing through a private
  // room. The flight is in the way of none of those doors.
  claim every room in 0..@brief.rooms.size { reaches(@brief, @doors, room) }
  claim every door in @doors { fits(@brief, door, @layout.rects, @flight) }

  // No other door leads from one floor to the other.
  claim every door in @doors {
    door.is_stairs(@brief) or @brief.rooms.get(door.from)?.level == @brief.rooms.get(door.to)?.level
  }

  // A wished door is left out of a shared wall only if the flight leaves no way to it.
  claim every wish in @brief.wishes {
    if is_door_left_out(wish, @layout.rects, @doors) {
      is_door_blocked(wish, @flight, @brief, @layout.rects)
    }
  }

  // No essential wish is missed, and no verdict is wrong.
  claim every wish in @brief.wishes {
    if wish.is_essential { fulfills(@layout, @doors, @brief.berth, wish) }
  }
  claim every at, wish in @brief.wishes {
    @verdicts[at] == fulfills(@layout, @doors, @brief.berth, wish)
  }

// A reason why a layout can't be offered. Each holds the position of its room or wish.
pub type Flaw =
  | too_narrow(Size)
  | entrance_off_dock
  | no_place_for_stairs
  | unreachable(Size)
  | missed(Size)
  | walled_off(Size)

pub data Rejection { flaws: List<Flaw> }

pub spec fn has_flaw(brief: Brief, layout: Layout, flaw: Flaw) -> Bool {
  match flaw {
    :too_narrow(room) => layout.rects.get(room) is some(rect)
      and (rect.right - rect.left < door_width or rect.bottom - rect.top < door_width)
    :entrance_off_dock =>
      not walls_allow(layout, brief.berth, Wish { room: brief.entrance, want: :faces_dock })
    :no_place_for_stairs =>
      brief.stairs is not none and not has_place_for_stairs(brief, layout.rects)
    :unreachable(room) =>
      room < layout.rects.size and not is_reachable(brief, layout.rects, none, room)
    :missed(at) => brief.wishes.get(at) is some(wish)
      and wish.is_essential
      and not walls_allow(layout, brief.berth, wish)
    :walled_off(at) => brief.wishes.get(at) is some(wish)
      and wish.is_essential
      and wish.want is :backs_onto(other)
      and walls_allow(layout, brief.berth, wish)
      and (needs_door(brief, layout, wish.room, other)
        or needs_door(brief, layout, other, wish.room))
  }
}

// Whether one room is out of reach, while I can get to the other and may pass through it.
spec fn needs_door(brief: Brief, layout: Layout, from: Size, to: Size) -> Bool {
  brief.rooms.get(from)?.is_private == false
    and is_reachable(brief, layout.rects, none, from)
    and not is_reachable(brief, layout.rects, none, to)
}

// Whether a layout keeps every rule, given the right doors.
spec fn is_flawless(brief: Brief, layout: Layout) -> Bool {
  has_flawless_rooms(brief, layout) and not has_flaw(brief, layout, :no_place_for_stairs)
}

// The same, apart from the stairs.
pub spec fn has_flawless_rooms(brief: Brief, layout: Layout) -> Bool {
  not has_flaw(brief, layout, :entrance_off_dock)
    and (every at in 0..brief.wishes.size { not has_flaw(brief, layout, :missed(at)) })
    and every room in 0..layout.rects.size {
      not has_flaw(brief, layout, :too_narrow(room))
        and not has_flaw(brief, layout, :unreachable(room))
    }
}

// Picks the layout's doors and a place for its flight, or fails with all of its flaws.
pub fn Sketch.new(brief: Brief, layout: Layout) -> Sketch {
  require layout.rects.size == brief.rooms.size
  require every room, rect in layout.rects { rect.level == brief.rooms[room].level }
  claim if succeeds { result.brief == brief and result.layout == layout }

  // A good layout is never turned down, and each reason that's given for a bad one is true.
  claim succeeds == is_flawless(brief, layout)
  claim if fails Rejection(rejection) {
    not rejection.flaws.is_empty()
      and every flaw in rejection.flaws { has_flaw(brief, layout, flaw) }
  }

  access = connect(brief, layout.rects)
  found = if brief.stairs is some(stairs) {
    stairway.find(brief, stairs, layout.rects, access)
  } else {
    none
  }

  var doors = found?.doors else access.doors
  add_wished_doors(brief, layout.rects, found?.flight, edit doors)

  stairs_fit = brief.stairs is none or found is not none
  verdicts = brief.wishes.map(wish => is_met(wish, brief.berth, layout, doors))
  flaws = find_flaws(brief, layout, access.is_reached, verdicts, stairs_fit)
  if not flaws.is_empty() { fail Rejection { flaws } }

  Sketch { brief, layout, doors, flight: found?.flight, verdicts }
}

// A layout that can be offered stays so, whatever ordinary wishes are added or dropped.
pub proof fn ordinary_wishes_cost_no_layout(brief: Brief, changed: Brief, layout: Layout) {
  require brief.has_same_essentials(changed)
  claim if is_flawless(brief, layout) { is_flawless(changed, layout) }
}

fn find_flaws(
  brief: Brief,
  layout: Layout,
  is_reached: [Bool],
  verdicts: [Bool],
  stairs_fit: Bool,
) -> List<Flaw> {
  require is_reached.size == layout.rects.size, verdicts.size == brief.wishes.size
  claim if result.is_empty() {
    (every at, wish in brief.wishes {
      if wish.is_essential { verdicts[at] }
    })
      and lies_along(layout.rects[brief.entrance], layout.outline, brief.berth.dock)
      and stairs_fit
      and every room, rect in layout.rects { is_reached[room] and not is_too_narrow(rect) }
  }

  claim every flaw in result {
    match flaw {
      :too_narrow(room) => layout.rects.get(room) is some(rect) and is_too_narrow(rect)
      :entrance_off_dock =>
        not lies_along(layout.rects[brief.entrance], layout.outline, brief.berth.dock)
      :no_place_for_stairs => not stairs_fit
      :unreachable(room) => is_reached.get(room) == false
      :missed(at) => verdicts.get(at) == false and brief.wishes[at].is_essential
      :walled_off(at) =>
        verdicts.get(at) == true and bars_the_way(brief, brief.wishes[at], is_reached)
    }
  }

  var flaws = List<Flaw>()
  for at, wish in brief.wishes {
    if wish.is_essential and not verdicts[at] { flaws.push(:missed(at)) }
  }

  if not lies_along(layout.rects[brief.entrance], layout.outline, brief.berth.dock) {
    flaws.push(:entrance_off_dock)
  }

  if not stairs_fit { flaws.push(:no_place_for_stairs) }

  for room, rect in layout.rects {
    if is_too_narrow(rect) { flaws.push(:too_narrow(room)) }
    if not is_reached[room] { flaws.push(:unreachable(room)) }
  }

  for at, wish in brief.wishes {
    if verdicts[at] and bars_the_way(brief, wish, is_reached) { flaws.push(:walled_off(at)) }
  }

  flaws
}

// Whether a wish that's met forbids a door that would lead on to a room that's out of reach.
fn bars_the_way(brief: Brief, wish: Wish, is_reached: [Bool]) -> Bool {
  :backs_onto(other) = wish.want else return false
  (from, to) = if is_reached.get(other) == true { (other, wish.room) } else { (wish.room, other) }
  wish.is_essential
    and is_reached.get(from) == true
    and is_reached.get(to) == false
    and brief.rooms.get(from)?.is_private == false
}

fn is_too_narrow(rect: Rect) -> Bool { min(rect.width(), rect.height()) < door_width }

// Whether I could climb this flight, and walk from it to each of the doors in its rooms.
pub spec fn Sketch.suits(self, flight: Flight) -> Bool {
  has_space(flight, @brief, @layout.rects)
    and clears_fixed_doors(flight, @brief, @layout.rects)
    and all_fit(@brief, @doors, @layout.rects, flight)
}

// The flight never stands between me and a door: from its square in each room, there's a walk to
// a door's width of each wall that has one.
pub proof fn no_door_is_blocked(sketch: Sketch, flight: Flight, room: Size) {
  require sketch.suits(flight), sketch.brief.has_stairs_in(room)

  spec rects = sketch.layout.rects
  spec ways = flight.ways_in(rects[room])
  claim ways.are_in_room()
  claim if room == sketch.brief.entrance {
    ways.can_walk_to(rects[room].wall(sketch.brief.berth.dock))
  }

  claim every door in sketch.doors {
    if (door.from == room or door.to == room) and not door.is_stairs(sketch.brief) {
      shared_wall(rects[door.from], rects[door.to]) is some(wall) and ways.can_walk_to(wall)
    }
  }

  prove every wall: Wall {
    if is_on_edge(wall, rects[room]) and ways.lead_to(wall) { ways.can_walk_to(wall) }
  } by {
    lead_to_what_walks_do(ways, wall)
  }
}

// Where a sketch says that one room backs onto another, they share 80 cm of wall, and no part of it
// belongs to a wall that has a door, whichever rooms that door is for.
pub proof fn backing_wall_is_solid(sketch: Sketch, at: Size, other: Size) {
  require sketch.verdicts.get(at) == true, sketch.brief.wishes[at].want == :backs_onto(other)

  spec rects = sketch.layout.rects
  spec room = sketch.brief.wishes[at].room
  claim shared_wall(rects[room], rects[other]) is some(wall) and wall.length() >= 8
  claim every door in sketch.doors {
    every axis: Axis, line: Int, along: Int {
      rects[door.from].level != rects[room].level
        or not separates(axis, line, along, rects[room], rects[other])
        or not separates(axis, line, along, rects[door.from], rects[door.to])
    }
  } by {
    wall_has_one_pair(sketch.layout, room, other, door.from, door.to, axis, line, along)
  }
}

// The places that the drawing may choose among.
pub fn Sketch.flights(self) -> List<Flight> {
  claim every flight in result { @suits(flight) }
  claim result.is_empty() == (@brief.stairs is none)

  (some(stairs), some(first)) = (@brief.stairs, @flight) else return []
  rects = @layout.rects
  [first] + placements(rects[stairs.lower], rects[stairs.upper], rects).filter(flight => {
    flight != first
      and clears_fixed_doors(flight, @brief, rects)
      and @doors.all(door => door.is_clear_of(flight, @brief, rects))
  })
}

pub fn Sketch.wishes_met(self) -> Size {
  claim result == @brief.wishes.count(wish => fulfills(@layout, @doors, @brief.berth, wish))

  @verdicts.count(verdict => verdict)
}

// The position of the door between the two rooms of a wish to adjoin that's met.
pub fn Sketch.wished_door(self, wish: Wish, other: Size) -> Size {
  proved require @brief.wishes.has(wish), wish.want == :adjoins(other)
  proved require fulfills(@layout, @doors, @brief.berth, wish)
  claim never panics
  claim result < @doors.size and @doors[result].joins(wish.room, other)

  @doors.find_where(door => door.joins(wish.room, other))
    else panic("a wish to adjoin is only met by a door")
}
