const hall = Rect { left: 10, top: 10, right: 50, bottom: 50 }

test "a flight needs 80 by 240 cm within both rooms, running either way" {
  for (across, down, fits) in [
    (8, 24, true),
    (24, 8, true),
    (7, 40, false),
    (23, 23, false),
    (0, 40, false),
  ] {
    landing = Rect { left: 0, top: 0, right: 10 + across, bottom: 10 + down, level: :upper }
    expect flight_fits(hall, landing) == fits
  }
}
