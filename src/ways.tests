import random
import ./climbing { squares_beyond, walk }
import ./picture { Box }

// The flight is against the north wall, and I step onto it from the west.
fn hall(width: Size, depth: Size) -> Ways {
  Ways {
    room: Rect { left: 0, top: 0, right: width, bottom: depth },
    flight: Rect { left: 8, top: 0, right: 32, bottom: 8 },
    start: :west,
  }
}

test "the far end of a room takes 80 cm beside the flight" {
  expect hall(40, 16).lead_to(hall(40, 16).room.wall(:east))
  expect not hall(40, 15).lead_to(hall(40, 15).room.wall(:east))
}

test "a door needs 80 cm of wall that the flight doesn't cover" {
  wall = Wall { axis: :horizontal, at: 0, from: 1, to: 40 }
  expect hall(40, 16).stretch(wall, :east) == Wall { ..wall, from: 32 }
  expect not hall(39, 16).lead_to(Wall { ..wall, to: 39 })
}

fn as_box(rect: Rect) -> Box {
  Box { left: rect.left, top: rect.top, right: rect.right, bottom: rect.bottom }
}

test "the ways lead to just the walls that a square can be pushed up against" (seed: u32) {
  var rng = random.new(seed)
  start = Side.all[rng.below(4)]
  gaps = Side.all.map(side => rng.between(if side == start { 8 } else { 0 }, 12))
  (width, height) = if start is :north | :south { (8, 24) } else { (24, 8) }
  flight = Rect { left: gaps[3], top: gaps[0], right: gaps[3] + width, bottom: gaps[0] + height }
  room = Rect { left: 0, top: 0, right: flight.right + gaps[1], bottom: flight.bottom + gaps[2] }
  square = squares_beyond(as_box(flight))[Int(start is :south | :east)]
  reached = walk(square, as_box(room), as_box(flight))
  for side in Side.all {
    whole = room.wall(side)
    for from in 0..=whole.to - 8 {
      (near, far) = if side is :north | :south {
        ((from, whole.at), (from + 8, whole.at))
      } else {
        ((whole.at, from), (whole.at, from + 8))
      }

      expect Ways { room, flight, start }.lead_to(Wall { ..whole, from, to: from + 8 })
        == reached.any(place => place.holds(Box.spanning(near, far)))
    }
  }
}
