// Decides where each door stands along its wall, and which way it swings. All of this is in pixels.
import ./flight { Flight }
import ./geometry { Level, Rect, Side, Wall, common_area, door_width, shared_wall }
import ./sketch { Sketch }

// The door's hinge is at one end of the opening, and it sweeps the square `swing`, on its floor.
pub data Doorway { opening: Wall, hinge: Size, swing: Rect }

// `inner` has a doorway for each of the sketch's doors, in the same order, and none for the stairs.
pub data Doorways { front: Doorway, inner: List<Doorway?> }

// The doorways of both floors, with the front door first.
pub fn Doorways.all(self) -> List<Doorway> { [@front] + @inner.filter_map(doorway => doorway) }

// Puts each door where I can walk to it from the `flight`, which is in grid steps. It's kept clear
// of the labels, the flight's squares and the other doors, as far as the rooms allow.
pub fn place(sketch: Sketch, scale: Size, labels: [Rect], flight: Flight? = none) -> Doorways {
  (brief, rects) = (sketch.brief, sketch.layout.rects)
  var taken = copy labels, inner = List<Doorway?>()
  if flight is some(placed) and brief.stairs is some(stairs) {
    for room in [stairs.lower, stairs.upper] {
      taken.push(placed.ways_in(rects[room]).square().scaled(scale))
    }
  }

  dock_wall = rects[brief.entrance].wall(brief.berth.dock)
  front = place_one(sketch, dock_wall, [brief.entrance], scale, flight, edit taken)
  for door in sketch.doors {
    if door.is_stairs(brief) {
      inner.push(none)
      continue
    }

    wall = shared_wall(rects[door.from], rects[door.to])
      else panic("a sketch's doors stand in shared walls")
    inner.push(place_one(sketch, wall, [door.to, door.from], scale, flight, edit taken))
  }

  Doorways { front, inner }
}

// The parts of a wall of these rooms where a door may stand, in grid steps.
fn stretches(sketch: Sketch, wall: Wall, rooms: [Size], flight: Flight?) -> List<Wall> {
  placed = flight else return [wall]
  room = rooms.first_where(room => sketch.brief.has_stairs_in(room)) else return [wall]
  Side.all.filter_map(side => placed.ways_in(sketch.layout.rects[room]).stretch(wall, side))
}

// The door may swing into any of the rooms that it `serves`. It prefers the first, and a place near
// a corner. `wall` is in grid steps.
fn place_one(
  sketch: Sketch,
  wall: Wall,
  serves: [Size],
  scale: Size,
  flight: Flight?,
  edit taken: List<Rect>,
) -> Doorway {
  require wall.length() >= door_width

  rooms = serves.map(room => sketch.layout.rects[room].scaled(scale))
  width = (door_width - 1) * scale
  var choices = List<Doorway>()
  for room in rooms {
    for stretch in stretches(sketch, wall, serves, flight).map(part => part.scaled(scale)) {
      slack = stretch.length() - width
      jamb = min(slack / 2, 2 * scale)
      for offset in [jamb, slack - jamb, slack / 2] {
        opening = Wall { ..stretch, from: stretch.from + offset, to: stretch.from + offset + width }
        hinge = if 2 * offset <= slack { opening.from } else { opening.to }
        choices.push(Doorway { opening, hinge, swing: swing_into(room, opening) })
      }
    }
  }

  best = choices.min_by(choice => taken.sum(rect => common_area(rect, choice.swing)))
    else panic("a sketch's doors can all be walked to")

  taken.push(best.swing)

  // The doorstep on the other side has to stay clear too.
  for room in rooms { taken.push(strip_inside(room, best.opening, 2 * scale)) }

  best
}

fn swing_into(room: Rect, opening: Wall) -> Rect { strip_inside(room, opening, opening.length()) }

// The part of a room that's within `depth` of a stretch of one of its walls.
fn strip_inside(room: Rect, wall: Wall, depth: Size) -> Rect {
  match wall.axis {
    :horizontal => {
      top = if wall.at == room.top { wall.at } else { wall.at - depth }
      Rect { ..room, left: wall.from, top, right: wall.to, bottom: top + depth }
    }
    :vertical => {
      left = if wall.at == room.left { wall.at } else { wall.at - depth }
      Rect { ..room, left, top: wall.from, right: left + depth, bottom: wall.to }
    }
  }
}

// The floor that's just before the opening, on both sides.
pub fn Doorway.doorsteps(self) -> Rect {
  Wall { axis, at, from, to } = @opening
  depth = @opening.length() / 4
  match axis {
    :horizontal => Rect { ..@swing, left: from, top: at, right: to, bottom: at }.grown(0, depth)
    :vertical => Rect { ..@swing, left: at, top: from, right: at, bottom: to }.grown(depth, 0)
  }
}

// How far the open door reaches to the east or south of its wall. It's negative for west or north.
pub fn Doorway.reach(self) -> Int {
  near_edge = if @opening.axis == :horizontal { @swing.top } else { @swing.left }
  if near_edge == @opening.at { @opening.length() } else { -@opening.length() }
}
