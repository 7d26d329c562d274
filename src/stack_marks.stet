// Places the number of each "overlies" wish that's met, in both of its rooms. This is in pixels.
import ./floor_plan { FloorPlan }
import ./geometry { Rect, common_area, common_part }
import ./sketch { Sketch }
import ./spots { spots }

// `wish` is a position in the brief, and `spot` is the square that's kept for its number.
pub data StackMark { wish: Size, spot: Rect }

const mark_size = 26

pub fn place(sketch: Sketch, plan: FloorPlan) -> List<StackMark> {
  var marks = List<StackMark>()
  for at, wish in sketch.brief.wishes {
    :overlies(other) = wish.want else continue
    if not sketch.verdicts[at] { continue }

    (above, below) = (plan.rects[wish.room], plan.rects[other])
    for (room, partner) in [(above, below), (below, above)] {
      spot = clearest_spot(plan, room, partner, marks.map(mark => mark.spot))
      marks.push(StackMark { wish: at, spot })
    }
  }

  marks
}

// The nearest clear spot to the middle of where the rooms overlap. If none is clear, it's worst to
// hide another number, as a doorstep may have, and then the room's name.
fn clearest_spot(plan: FloorPlan, room: Rect, partner: Rect, earlier: [Rect]) -> Rect {
  doors = plan.doorways.all()
  numbers = doors.map(door => door.doorsteps()) + earlier
  names = plan.labels.map(label => label.bounds())
  var fittings = doors.map(door => door.swing)
  if plan.flight is some(flight) {
    fittings.push(flight.bounds.scaled(plan.scale).on(room.level))
  }

  obstacles = (numbers + names + fittings).filter(rect => rect.level == room.level)
  stack = common_part(room, partner) else panic("the wish is met")
  choices = [stack, room].flat_map(area => spots(area, mark_size, mark_size, obstacles))
  choices.min_by(spot => {
    (hidden(numbers, spot), hidden(names, spot), hidden(fittings, spot), distance(spot, stack))
  }) else panic("a room is wider than a mark")
}

fn hidden(things: [Rect], spot: Rect) -> Int { things.sum(thing => common_area(thing, spot)) }

fn distance(a: Rect, b: Rect) -> Int {
  (a.center().0 - b.center().0).abs() + (a.center().1 - b.center().1).abs()
}
