// Scores a layout, to steer the search. A mistake here can make the sketches worse or harder to
// find, but can't break a rule, since the sketch module has the last word.
import ./brief { Brief, Room, Wish }
import ./doors { Access, connect, open_air_routes }
import ./flight { Flight, flight_length, flight_width }
import ./geometry { Rect, Side, common_extent, door_width, lies_along, shared_wall }
import ./layout { Layout }
import ./sketch { has_flaw, has_flawless_rooms }
import ./stairway
import ./wished_doors { count_given_up, will_be_met }

// `faults` counts what would keep a layout from being offered. `cost` is how unwelcome it is, with
// its faults included.
pub data Appraisal { faults: Int = 0, cost: Int = 0 }

pub const missed_wish_cost = 100
const fault_cost = 250
const open_air_route_cost = 130
const enclosed_deck_cost = 90
const windowless_cost = 25
const sliver_cost = 10

// Most changes to either floor lose the flight its place, so a run has to be able to pass through
// such layouts. Costing less than other faults also makes them the likeliest near miss.
const stairs_fault_cost = 100

pub fn Appraisal.add_fault(edit self) {
  @faults += 1
  @cost += fault_cost
}

// How a search weighs faults against everything else. A balanced one finds the best sketches, but
// enough wishes or thin rooms can outweigh a fault, and hold it among layouts that can't be
// offered.
pub type Priority = balanced | faults_first

// How much worse it would be to move on to `next`. It's negative if that's better.
pub fn Appraisal.rise_to(self, next: Appraisal, priority: Priority) -> Int {
  if priority == :faults_first and (@faults > 0 or next.faults > 0) {
    fault_cost * (next.faults - @faults)
  } else {
    next.cost - @cost
  }
}

// Scores all but the stairs. It also returns the doors that it picked, for `penalize_stairs`.
pub fn appraise_rooms(brief: Brief, layout: Layout) -> (Appraisal, Access) {
  // The search puts any layout without faults first, so it mustn't see one that isn't there.
  claim (result.0.faults == 0) == has_flawless_rooms(brief, layout)
  claim result.1.is_free_in(brief, layout.rects)

  access = connect(brief, layout.rects)
  var appraisal = Appraisal {}
  for at, wish in brief.wishes {
    invariant (appraisal.faults == 0)
      == every done in 0..at { not has_flaw(brief, layout, :missed(done)) }

    if will_be_met(wish, brief, layout, access.doors, none) { continue }
    if wish.is_essential { appraisal.add_fault() } else { appraisal.cost += missed_wish_cost }
    appraisal.cost += shortfall(wish, layout)
  }

  if not lies_along(layout.rects[brief.entrance], layout.outline, brief.berth.dock) {
    appraisal.add_fault()
  }

  appraisal.cost += open_air_route_cost * open_air_routes(brief, access.doors)
  spec earlier_faults = appraisal.faults
  for at, rect in layout.rects {
    invariant (appraisal.faults == earlier_faults) == every room in 0..at {
      not has_flaw(brief, layout, :too_narrow(room))
        and not has_flaw(brief, layout, :unreachable(room))
    }

    if not access.is_reached[at] { appraisal.add_fault() }
    if min(rect.width(), rect.height()) < door_width { appraisal.add_fault() }
    appraisal.cost += narrowness(rect, may_be_long(brief, at))
    appraisal.cost += enclosure(brief.rooms[at], rect, layout.outline)
    appraisal.cost += sliver_cost * layout.rects[..at].count(other => share_a_sliver(rect, other))
  }

  (appraisal, access)
}

// It also moves any of the doors that the flight would block, and returns the flight.
pub fn penalize_stairs(
  brief: Brief,
  layout: Layout,
  edit access: Access,
  edit appraisal: Appraisal,
) -> Flight? {
  proved require access.is_free_in(brief, layout.rects)
  claim appraisal.faults
    == old appraisal.faults + if has_flaw(brief, layout, :no_place_for_stairs) { 1 } else { 0 }

  // The search relies on this, to skip layouts that are already too costly.
  claim appraisal.cost >= old appraisal.cost

  stairs = try brief.stairs
  found = stairway.find(brief, stairs, layout.rects, access) else {
    appraisal.faults += 1
    appraisal.cost += stairs_fault_cost
      + stairs_shortfall(layout.rects[stairs.lower], layout.rects[stairs.upper])
    return none
  }

  extra_routes = open_air_routes(brief, found.doors) - open_air_routes(brief, access.doors)
  appraisal.cost += open_air_route_cost * max(extra_routes, 0)
  extra_misses = count_given_up(brief, layout.rects, found.doors, found.flight)
    - count_given_up(brief, layout.rects, access.doors, none)
  appraisal.cost += missed_wish_cost * max(extra_misses, 0)
  access.doors = found.doors
  found.flight
}

// Draws together two rooms that ought to touch, by the gap between them as a share of the outline.
fn shortfall(wish: Wish, layout: Layout) -> Int {
  :adjoins(other) | :backs_onto(other) = wish.want else return 0
  (across, down) = common_extent(layout.rects[wish.room], layout.rects[other])
  60 * (max(-across, 0) + max(-down, 0)) / (layout.outline.width() + layout.outline.height())
}

// Draws the stairs' rooms over each other, by how far their overlap is from holding a flight.
fn stairs_shortfall(lower: Rect, upper: Rect) -> Size {
  (across, down) = common_extent(lower, upper)
  missing = max(flight_width - min(across, down), 0) + max(flight_length - max(across, down), 0)
  min(2 * missing, 100)
}

fn may_be_long(brief: Brief, room: Size) -> Bool {
  brief.rooms[room].is_outdoor or room == brief.entrance or brief.has_stairs_in(room)
}

// A room can be half again as long as it's wide at no cost, and a deck or a passage three times.
fn narrowness(rect: Rect, can_be_long: Bool) -> Int {
  (short, long) = (min(rect.width(), rect.height()), max(rect.width(), rect.height()))
  if short == 0 { return fault_cost }

  excess_tenths = max(10 * long / short - if can_be_long { 30 } else { 15 }, 0)
  min(excess_tenths * excess_tenths / 3, 6 * excess_tenths) + excess_tenths
}

// A room of this size is lived in, and so wants a window.
const daylight_square_meters = 8

fn enclosure(room: Room, rect: Rect, outline: Rect) -> Int {
  if Side.all.any(side => lies_along(rect, outline, side)) { return 0 }
  if room.is_outdoor { return enclosed_deck_cost }
  if room.square_meters >= daylight_square_meters { windowless_cost } else { 0 }
}

// Walls that almost line up look like a slip of the pen.
fn share_a_sliver(a: Rect, b: Rect) -> Bool {
  // Few pairs have corners this close, so asking first saves the search a tenth of its time.
  (across, down) = common_extent(a, b)
  if across.abs() + down.abs() >= door_width { return false }

  shared_wall(a, b) is some(wall) and wall.length() < door_width
}
