// Decides where each door stands along its wall, and which way it swings. All of this is in pixels.
import ./geometry { Level, Rect, Wall, door_width, shared_wall }
import ./sketch { Sketch }

// The door's hinge is at one end of the opening, and it sweeps the square `swing`, on its floor.
pub data Doorway { opening: Wall, hinge: Size, swing: Rect }

// `inner` has a doorway for each of the sketch's doors, in the same order, and none for the stairs.
pub data Doorways { front: Doorway, inner: List<Doorway?> }

// One floor's doorways, with the front door first if it's there.
pub fn Doorways.on(self, level: Level) -> List<Doorway> {
  ([@front] + @inner.filter_map(doorway => doorway)).filter(doorway => doorway.swing.level == level)
}

// Keeps each door clear of the labels and of the other doors, as far as the rooms allow.
pub fn place(sketch: Sketch, scale: Size, labels: [Rect]) -> Doorways {
  rects = sketch.layout.rects.map(rect => rect.scaled(scale))
  entrance = rects[sketch.brief.entrance]
  var taken = copy labels, inner = List<Doorway?>()
  front = place_one(entrance.wall(sketch.brief.berth.dock), [entrance], scale, edit taken)
  for door in sketch.doors {
    if door.is_stairs(sketch.brief) {
      inner.push(none)
      continue
    }

    (from, to) = (rects[door.from], rects[door.to])
    wall = shared_wall(from, to) else panic("a sketch's doors stand in shared walls")
    inner.push(place_one(wall, [to, from], scale, edit taken))
  }

  Doorways { front, inner }
}

// The door may swing into any of `rooms`. It prefers the first, and a place near a corner.
fn place_one(wall: Wall, rooms: [Rect], scale: Size, edit taken: List<Rect>) -> Doorway {
  require wall.length() >= door_width * scale

  width = (door_width - 1) * scale
  slack = wall.length() - width
  jamb = min(slack / 2, 2 * scale)
  var choices = List<Doorway>()
  for room in rooms {
    for offset in [jamb, slack - jamb, slack / 2] {
      opening = Wall { ..wall, from: wall.from + offset, to: wall.from + offset + width }
      hinge = if 2 * offset <= slack { opening.from } else { opening.to }
      choices.push(Doorway { opening, hinge, swing: swing_into(room, opening) })
    }
  }

  best = choices.min_by(choice => taken.sum(rect => common_area(rect, choice.swing)))
    else panic("a door has a room to swing into")
  taken.push(best.swing)

  // The doorstep on the other side has to stay clear too.
  for room in rooms { taken.push(strip_inside(room, best.opening, 2 * scale)) }

  best
}

fn swing_into(room: Rect, opening: Wall) -> Rect { strip_inside(room, opening, opening.length()) }

// The part of a room that's within `depth` of a stretch of one of its walls.
fn strip_inside(room: Rect, wall: Wall, depth: Size) -> Rect {
  match wall.axis {
    :horizontal => {
      top = if wall.at == room.top { wall.at } else { wall.at - depth }
      Rect { ..room, left: wall.from, top, right: wall.to, bottom: top + depth }
    }
    :vertical => {
      left = if wall.at == room.left { wall.at } else { wall.at - depth }
      Rect { ..room, left, top: wall.from, right: left + depth, bottom: wall.to }
    }
  }
}

fn common_area(a: Rect, b: Rect) -> Int {
  width = min(a.right, b.right) - max(a.left, b.left)
  height = min(a.bottom, b.bottom) - max(a.top, b.top)
  if a.level == b.level and width > 0 and height > 0 { width * height } else { 0 }
}

// How far the open door reaches to the east or south of its wall. It's negative for west or north.
pub fn Doorway.reach(self) -> Int {
  near_edge = if @opening.axis == :horizontal { @swing.top } else { @swing.left }
  if near_edge == @opening.at { @opening.length() } else { -@opening.length() }
}
