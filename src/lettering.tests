fn room(width: Size, height: Size) -> Rect {
  Rect { left: 0, top: 0, right: width, bottom: height }
}

test "a name is wrapped before it's shrunk" {
  expect fit_label("Main bedroom", room(200, 100)).lines == ["Main bedroom"]
  label = fit_label("Main bedroom", room(100, 100))
  expect label.lines == ["Main", "bedroom"] and label.font_size == largest_font_size
}

test "a name is turned to fit a thin room" {
  expect fit_label("Laundry", room(48, 200)).is_turned
  expect not fit_label("Laundry", room(200, 48)).is_turned
  expect fit_label("Laundry", room(48, 200)).draw().text().contains("rotate(-90)")
}

test "a name stays inside the smallest room" {
  label = fit_label(each("WC", "Pantry", "Holding tank and pump"), room(48, 48))
  (width, height) = extent(label.lines, label.font_size, label.is_turned)
  expect width < 48 and height < 48
}

// In Helvetica, these are 134 pixels long at the largest size.
test "a name in capitals doesn't run into the walls" {
  expect fit_label("POWDER ROOM", room(130, 130)).lines == ["POWDER", "ROOM"]
}

// These are the widths in Liberation Sans Bold, which matches Helvetica, at 100 pixels.
test "other alphabets are given room too, though not far more than they need" {
  for (text, width) in [
    ("ДУШ", 234),
    ("Ванная", 363),
    ("Шкаф", 294),
    ("ΜΠΑΝΙΟ", 406),
    ("Œil-de-bœuf", 589),
    ("Bad — Süd", 534),
  ] {
    expect width <= text_width(text, 100) < width * 5 / 4
  }
}
