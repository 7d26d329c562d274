const home = Rect { left: 0, top: 0, right: 600, bottom: 400 }

test "each side is captioned with what it faces" {
  door = Wall { axis: :vertical, at: 0, from: 20, to: 62 }
  lines = draw(Berth { dock: :west, water: [:east, :north] }, home, door).text().lines()
  for (side, caption) in [
    ("north", "OPEN WATER"),
    ("east", "OPEN WATER"),
    ("south", "NEIGHBOR"),
    ("west", "DOCK"),
  ] {
    expect lines.any(line => line.contains("class='{side}'") and line.contains(">{caption}<"))
  }
}

test "the gangway runs from the front door to the dock" {
  door = Wall { axis: :vertical, at: 0, from: 20, to: 62 }
  expect draw_dock(home, :west, door).text().contains("M0 20H-42V62H0Z")
}

expect Side.all.map(side => outside(home, side, 7, 10)) == [(7, -10), (610, 7), (7, 410), (-10, 7)]
