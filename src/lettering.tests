fn room(width: Size, height: Size) -> Rect {
  Rect { left: 0, top: 0, right: width, bottom: height }
}

fn label_in(name: Str, width: Size, height: Size) -> Label {
  fit_label(name, room(width, height)) else panic("the name doesn't fit")
}

test "a name is wrapped before it's shrunk" {
  expect label_in("Main bedroom", 200, 100).lines == ["Main bedroom"]
  label = label_in("Main bedroom", 100, 100)
  expect label.lines == ["Main", "bedroom"] and label.font_size == largest_font_size
}

test "a name is turned to fit a thin room" {
  expect label_in("Laundry", 48, 200).is_turned
  expect not label_in("Laundry", 200, 48).is_turned
  expect label_in("Laundry", 48, 200).draw().text().contains("rotate(-90)")
}

test "a name stays inside the smallest room" {
  label = label_in(each("WC", "Pantry", "Holding tank and pump"), 48, 48)
  (width, height) = extent(label.lines, label.font_size, label.is_turned)
  expect width < 48 and height < 48
}

// In Helvetica, these are 134 pixels long at the largest size.
test "a name in capitals doesn't run into the walls" {
  expect label_in("POWDER ROOM", 130, 130).lines == ["POWDER", "ROOM"]
}

// These are the widths in Liberation Sans Bold, which matches Helvetica, at 100 pixels.
test "other alphabets are given room too, though not far more than they need" {
  for (text, width) in [
    ("ДУШ", 234),
    ("Ванная", 363),
    ("Шкаф", 294),
    ("ΜΠΑΝΙΟ", 406),
    ("Œil-de-bœuf", 589),
    ("Bad — Süd", 534),
  ] {
    expect width <= text_width(text, 100) < width * 5 / 4
  }
}

test "a name that only fits when it's turned is turned, and one that can't fit is refused" {
  word = "w".repeat(20)
  expect label_in(word, 48, 110).is_turned and not label_in(word, 110, 48).is_turned
  expect fit_label(word, room(48, 48)) is none
}
