// Puts the number of each wish that's met at the place that meets it. This is in pixels.
import ./brief { Wish }
import ./floor_plan { FloorPlan }
import ./geometry {
  Level, Rect, Side, common_area, common_part, door_width, lies_along, shared_wall,
}
import ./sketch { Sketch }
import ./spots { spots }
import ./surroundings
import ./wished_doors { fulfills }

pub const disc_radius = 10

// `wish` is a position in the brief. The disc's center may be outside the home.
pub data Number { wish: Size, level: Level, x: Int, y: Int }

// A page is drawn only from one of these, so none of its numbers covers a name or another number.
pub type NumberedPlan { pub readonly plan: FloorPlan, pub readonly numbers: List<Number> }
  claim are_clear(@numbers, @plan)

// Numbers don't grow with the plan, and names soon stop, so a large enough one has space for both.
pub fn NumberedPlan.new(sketch: Sketch) -> NumberedPlan {
  var plan = FloorPlan(sketch)
  loop {
    numbers = place(sketch, plan)
    if are_clear(numbers, plan) { return NumberedPlan { plan, numbers } }
    plan = FloorPlan(sketch, least_scale: floor_plan.next_scale(plan.scale))
  }
}

// The numbers with the least choice of place go first. Rooms that avoid each other get none.
fn place(sketch: Sketch, plan: FloorPlan) -> List<Number> {
  var fixed = List<Number>(), movable = List<Number>()
  for at, wish in sketch.brief.wishes {
    if sketch.verdicts[at] and fixed_center(sketch, plan, wish) is some((x, y)) {
      fixed.push(Number { wish: at, level: plan.rects[wish.room].level, x, y })
    }
  }

  // A "backs onto" may be anywhere along its wall.
  for at, wish in sketch.brief.wishes {
    :backs_onto(other) = wish.want else continue
    if not sketch.verdicts[at] { continue }

    strip = strip_between(plan.rects[wish.room], plan.rects[other], plan.scale)
    movable.push(Number.in_spot(at, clearest_spot(plan, strip, strip, movable)))
  }

  // An "overlies" is in both of its rooms, and may be anywhere in each.
  for at, wish in sketch.brief.wishes {
    :overlies(other) = wish.want else continue
    if not sketch.verdicts[at] { continue }

    (above, below) = (plan.rects[wish.room], plan.rects[other])
    for (room, partner) in [(above, below), (below, above)] {
      stack = common_part(room, partner) else panic("the wish is met")
      movable.push(Number.in_spot(at, clearest_spot(plan, room, stack, movable)))
    }
  }

  fixed + movable
}

// An "adjoins" has its number in its door, and a "faces" just outside the wall that has the view.
fn fixed_center(sketch: Sketch, plan: FloorPlan, wish: Wish) -> (Int, Int)? {
  proved require sketch.brief.wishes.has(wish)
  proved require fulfills(sketch.layout, sketch.doors, sketch.brief.berth, wish)

  (berth, room) = (sketch.brief.berth, plan.rects[wish.room])
  match wish.want {
    :adjoins(other) => {
      opening = plan.doorways.inner[sketch.wished_door(wish, other)]?.opening
        else panic("rooms that adjoin are on one floor")
      opening.point(opening.middle(), 0)
    }
    :faces_dock => outside_wall(plan, room, berth.dock)
    :faces_water => {
      side = berth.water.first_where(side => lies_along(room, plan.outline, side))
        else panic("the wish is met")
      outside_wall(plan, room, side)
    }
    :backs_onto(_) | :avoids(_) | :overlies(_) => none
  }
}

fn outside_wall(plan: FloorPlan, room: Rect, side: Side) -> (Int, Int) {
  surroundings.outside(plan.outline, side, room.wall(side).middle(), 20)
}

// A number that can move is in the middle of a square of this size, which is its spot.
const spot_size = 26

fn Number.in_spot(wish: Size, spot: Rect) -> Number {
  (x, y) = spot.center()
  Number { wish, level: spot.level, x, y }
}

fn Number.spot(self) -> Rect {
  Rect { left: @x, top: @y, right: @x, bottom: @y, level: @level }.grown(
    spot_size / 2,
    spot_size / 2,
  )
}

// Where a spot may be, to have its middle on the wall between two rooms. That's at least half a
// door from either end, so it can't be taken for another wall's, or hide one that is.
fn strip_between(a: Rect, b: Rect, scale: Size) -> Rect {
  wall = shared_wall(a, b) else panic("the wish is met")
  inset = door_width * scale / 2
  (from, to) = (wall.from + inset, wall.to - inset)
  middles = match wall.axis {
    :horizontal => Rect { ..a, left: from, top: wall.at, right: to, bottom: wall.at }
    :vertical => Rect { ..a, left: wall.at, top: from, right: wall.at, bottom: to }
  }

  middles.grown(spot_size / 2, spot_size / 2)
}

// The nearest clear spot in `bounds` to the middle of `target`. If none is clear, it's worst to
// hide another number, as a doorstep may have, and then the room's name.
fn clearest_spot(plan: FloorPlan, bounds: Rect, target: Rect, earlier: [Number]) -> Rect {
  doors = plan.doorways.all()
  numbers = doors.map(door => door.doorsteps()) + earlier.map(number => number.spot())
  names = plan.labels.map(label => label.bounds())
  var fittings = doors.map(door => door.swing)
  if plan.flight is some(flight) {
    fittings.push(flight.bounds.scaled(plan.scale).on(bounds.level))
  }

  obstacles = (numbers + names + fittings).filter(rect => rect.level == bounds.level)
  choices = [target, bounds].flat_map(area => spots(area, spot_size, spot_size, obstacles))
  choices.min_by(spot => {
    (hidden(numbers, spot), hidden(names, spot), hidden(fittings, spot), distance(spot, target))
  }) else panic("a room or a strip has space for a number")
}

fn hidden(things: [Rect], spot: Rect) -> Int { things.sum(thing => common_area(thing, spot)) }

fn distance(a: Rect, b: Rect) -> Int {
  (a.center().0 - b.center().0).abs() + (a.center().1 - b.center().1).abs()
}

fn are_clear(numbers: [Number], plan: FloorPlan) -> Bool {
  names = plan.labels.map(label => label.bounds())
  numbers.all(number => {
    not names.any(name => number.covers_name(name))
      and numbers.count(other => number.covers_number(other)) == 1
  })
}

// How far a number reaches to the west and east. Four digits are wider than their disc.
fn Number.reach(self) -> Int {
  if @wish + 1 < 1000 { disc_radius } else { 13 }
}

fn Number.covers_name(self, name: Rect) -> Bool {
  @level == name.level
    and name.left - @reach() < @x < name.right + @reach()
    and name.top - disc_radius < @y < name.bottom + disc_radius
}

// A number covers itself.
fn Number.covers_number(self, other: Number) -> Bool {
  @level == other.level
    and (@x - other.x).abs() < @reach() + other.reach()
    and (@y - other.y).abs() < 2 * disc_radius
}
