// Places the numbers that have to find a clear spot within the plan: a met "backs onto" on its
// wall, and a met "overlies" in both of its rooms. This is in pixels.
import ./floor_plan { FloorPlan }
import ./geometry { Rect, common_area, common_part, door_width, shared_wall }
import ./sketch { Sketch }
import ./spots { spots }

// `wish` is a position in the brief, and `spot` is the square that's kept for its number.
pub data Mark { wish: Size, spot: Rect }

const mark_size = 26

pub fn place(sketch: Sketch, plan: FloorPlan) -> List<Mark> {
  var marks = List<Mark>()

  // The numbers on walls go first, since they have less space to choose from.
  for at, wish in sketch.brief.wishes {
    :backs_onto(other) = wish.want else continue
    if not sketch.verdicts[at] { continue }

    strip = strip_between(plan.rects[wish.room], plan.rects[other], plan.scale)
    marks.push(Mark { wish: at, spot: clearest_spot(plan, strip, strip, marks) })
  }

  for at, wish in sketch.brief.wishes {
    :overlies(other) = wish.want else continue
    if not sketch.verdicts[at] { continue }

    (above, below) = (plan.rects[wish.room], plan.rects[other])
    for (room, partner) in [(above, below), (below, above)] {
      stack = common_part(room, partner) else panic("the wish is met")
      marks.push(Mark { wish: at, spot: clearest_spot(plan, room, stack, marks) })
    }
  }

  marks
}

// Where a mark may be, to have its middle on the wall between two rooms. That's at least half a
// door from either end, so it can't be taken for another wall's, or hide one that is.
fn strip_between(a: Rect, b: Rect, scale: Size) -> Rect {
  wall = shared_wall(a, b) else panic("the wish is met")
  inset = door_width * scale / 2
  (from, to) = (wall.from + inset, wall.to - inset)
  middles = match wall.axis {
    :horizontal => Rect { ..a, left: from, top: wall.at, right: to, bottom: wall.at }
    :vertical => Rect { ..a, left: wall.at, top: from, right: wall.at, bottom: to }
  }

  middles.grown(mark_size / 2, mark_size / 2)
}

// The nearest clear spot in `bounds` to the middle of `target`. If none is clear, it's worst to
// hide another number, as a doorstep may have, and then the room's name.
fn clearest_spot(plan: FloorPlan, bounds: Rect, target: Rect, earlier: [Mark]) -> Rect {
  doors = plan.doorways.all()
  numbers = doors.map(door => door.doorsteps()) + earlier.map(mark => mark.spot)
  names = plan.labels.map(label => label.bounds())
  var fittings = doors.map(door => door.swing)
  if plan.flight is some(flight) {
    fittings.push(flight.bounds.scaled(plan.scale).on(bounds.level))
  }

  obstacles = (numbers + names + fittings).filter(rect => rect.level == bounds.level)
  choices = [target, bounds].flat_map(area => spots(area, mark_size, mark_size, obstacles))
  choices.min_by(spot => {
    (hidden(numbers, spot), hidden(names, spot), hidden(fittings, spot), distance(spot, target))
  }) else panic("a room or a strip has space for a mark")
}

fn hidden(things: [Rect], spot: Rect) -> Int { things.sum(thing => common_area(thing, spot)) }

fn distance(a: Rect, b: Rect) -> Int {
  (a.center().0 - b.center().0).abs() + (a.center().1 - b.center().1).abs()
}
