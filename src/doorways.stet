// Decides where each door stands along its wall, and which way it swings. All of this is in pixels.
import ./geometry { Level, Rect, Wall, common_area, door_width, shared_wall }
import ./sketch { Sketch }

// The door's hinge is at one end of the opening, and it sweeps the square `swing`, on its floor.
pub data Doorway { opening: Wall, hinge: Size, swing: Rect }

// `inner` has a doorway for each of the sketch's doors, in the same order, and none for the stairs.
pub data Doorways { front: Doorway, inner: List<Doorway?> }

// The doorways of both floors, with the front door first.
pub fn Doorways.all(self) -> List<Doorway> { [@front] + @inner.filter_map(doorway => doorway) }

// Keeps each door clear of the flight, the labels and the other doors, as far as the rooms allow.
pub fn place(sketch: Sketch, scale: Size, labels: [Rect], flight: Rect? = none) -> Doorways {
  rects = sketch.layout.rects.map(rect => rect.scaled(scale))
  entrance = rects[sketch.brief.entrance]
  var taken = copy labels, inner = List<Doorway?>()
  front = place_one(entrance.wall(sketch.brief.berth.dock), [entrance], scale, flight, edit taken)
  for door in sketch.doors {
    if door.is_stairs(sketch.brief) {
      inner.push(none)
      continue
    }

    (from, to) = (rects[door.from], rects[door.to])
    wall = shared_wall(from, to) else panic("a sketch's doors stand in shared walls")
    inner.push(place_one(wall, [to, from], scale, flight, edit taken))
  }

  Doorways { front, inner }
}

// The door may swing into any of `rooms`. It prefers the first, and a place near a corner.
fn place_one(
  wall: Wall,
  rooms: [Rect],
  scale: Size,
  flight: Rect?,
  edit taken: List<Rect>,
) -> Doorway {
  require wall.length() >= door_width * scale

  width = (door_width - 1) * scale
  slack = wall.length() - width
  jamb = min(slack / 2, 2 * scale)
  var offsets: List<Int> = [jamb, slack - jamb, slack / 2]
  if flight is some(rect) {
    // It may also stand just before or just beyond the flight.
    beside = rect.wall(if wall.axis == :horizontal { :north } else { :west })
    for offset in [beside.from - width - wall.from, beside.to - wall.from] {
      if scale / 2 <= offset <= slack - scale / 2 { offsets.push(offset) }
    }
  }

  var choices = List<Doorway>()
  for room in rooms {
    for offset in offsets {
      opening = Wall { ..wall, from: wall.from + offset, to: wall.from + offset + width }
      hinge = if 2 * offset <= slack { opening.from } else { opening.to }
      choices.push(Doorway { opening, hinge, swing: swing_into(room, opening) })
    }
  }

  best = choices.min_by(choice => {
    (blocked, crowded) = flight.map(rect => choice.clash_with(rect)) else (0, 0)
    (blocked, crowded + taken.sum(rect => common_area(rect, choice.swing)))
  }) else panic("a door has a room to swing into")

  taken.push(best.swing)

  // The doorstep on the other side has to stay clear too.
  for room in rooms { taken.push(strip_inside(room, best.opening, 2 * scale)) }

  best
}

fn swing_into(room: Rect, opening: Wall) -> Rect { strip_inside(room, opening, opening.length()) }

// The part of a room that's within `depth` of a stretch of one of its walls.
fn strip_inside(room: Rect, wall: Wall, depth: Size) -> Rect {
  match wall.axis {
    :horizontal => {
      top = if wall.at == room.top { wall.at } else { wall.at - depth }
      Rect { ..room, left: wall.from, top, right: wall.to, bottom: top + depth }
    }
    :vertical => {
      left = if wall.at == room.left { wall.at } else { wall.at - depth }
      Rect { ..room, left, top: wall.from, right: left + depth, bottom: wall.to }
    }
  }
}

// The floor that's within `depth` of the opening, on both sides.
fn Doorway.front_and_back(self, depth: Size) -> Rect {
  Wall { axis, at, from, to } = @opening
  match axis {
    :horizontal => Rect { ..@swing, left: from, top: at, right: to, bottom: at }.grown(0, depth)
    :vertical => Rect { ..@swing, left: at, top: from, right: at, bottom: to }.grown(depth, 0)
  }
}

pub fn Doorway.doorsteps(self) -> Rect { @front_and_back(@opening.length() / 4) }
pub fn Doorway.approach(self) -> Rect { @front_and_back(@opening.length()) }

// How much of the flight is where the door swings or on a doorstep, and how much is on the way to
// it.
pub fn Doorway.clash_with(self, flight: Rect) -> (Int, Int) {
  here = flight.on(@swing.level)
  (common_area(here, @swing) + common_area(here, @doorsteps()), common_area(here, @approach()))
}

// How far the open door reaches to the east or south of its wall. It's negative for west or north.
pub fn Doorway.reach(self) -> Int {
  near_edge = if @opening.axis == :horizontal { @swing.top } else { @swing.left }
  if near_edge == @opening.at { @opening.length() } else { -@opening.length() }
}
