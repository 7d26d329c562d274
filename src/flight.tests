import ./geometry { Level }

fn passage(top: Size, bottom: Size, level: Level) -> Rect {
  Rect { left: 0, top, right: 8, bottom, level }
}

test "a flight needs 80 by 240 cm in both rooms, and 80 cm more in each, at opposite ends" {
  hall = passage(8, 40, :lower)
  for (top, bottom, heads) in [
    (0, 32, [Side.north][..]),
    (16, 48, [Side.south][..]),
    (1, 32, []),
    (0, 31, []),
    (8, 40, []),
    (40, 80, []),
  ] {
    landing = passage(top, bottom, :upper)
    expect placements(hall, landing, [hall, landing]).map(flight => flight.head) == heads
  }
}
