// Tries the stairs on a page, by pushing an 80 cm square around their rooms 10 cm at a time. It
// judges only by what's drawn, and uses none of the program's geometry.
import random { Rng }
import ./page
import ./parse { parse }
import ./picture { Box, Figure, common, contact, overlap, read_figures }
import ./samples { two_floor_example }
import ./search { Settings, find_sketches }

// Every place that a square can be pushed to from `start`, inside the room and clear of the flight.
pub fn walk(start: Box, room: Box, flight: Box) -> Set<Box> {
  step = start.width() / 8
  var reached = Set<Box>(), pending: List<Box> = [start]
  while pending.pop() is some(square) {
    if reached.has(square) or not room.holds(square) or overlap(square, flight) { continue }
    reached.add(square)
    for (across, down) in [(step, 0), (-step, 0), (0, step), (0, -step)] {
      pending.push(square.moved(across, down))
    }
  }

  reached
}

// The squares that lie straight beyond a flight's two ends, with the west or north one first.
pub fn squares_beyond(flight: Box) -> List<Box> {
  width = min(flight.width(), flight.height())
  first = Box { ..flight, right: flight.left + width, bottom: flight.top + width }
  if flight.width() > width {
    [first.moved(-width, 0), first.moved(flight.width(), 0)]
  } else {
    [first.moved(0, -width), first.moved(0, flight.height())]
  }
}

fn boxes_of(figures: [Figure], class: Str) -> List<Box> {
  figures
    .filter(figure => figure.get("class") == class and figure.tag != "title")
    .map(figure => figure.box())
}

// Whether I can stand on this square, and walk from it to each door of the flight's room.
fn leads_to_every_door(figures: [Figure], flight: Box, start: Box) -> Bool {
  room = boxes_of(figures, "room").first_where(room => room.holds(flight)) else return false
  reached = walk(start, room, flight)
  doors = boxes_of(figures, "door").filter(door => room.holds(door))
  reached.has(start) and doors.all(door => reached.any(square => square.holds(door)))
}

// The end of a flight that its arrow points to, which is 0 for the west or north one and 1 for the
// other. The arrow has to run most of the flight's length, and its head has to narrow to that end.
fn end_pointed_to(figures: [Figure], flight: Box) -> Size {
  [shaft, head] = figures.filter(
    figure => figure.get("class").starts_with("arrow") and flight.holds(figure.box())
  ) else panic("a flight has one arrow")
  expect shaft.box().area() == 0 and 4 * shaft.box().length() >= 3 * flight.length()

  [(tail_x, tail_y), (tip_x, tip_y)] = shaft.points() else panic("a shaft is one line")
  expect head.points()[1] == (tip_x, tip_y) and flight.holds(head.box(end: 2))
  expect common(head.box(end: 2), shaft.box()) is not none
  Int(tip_x + tip_y > tail_x + tail_y)
}

// Whether both floors' arrows point the same way, and I can use the foot and the head that they
// show.
pub fn has_usable_stairs(figures: [Figure]) -> Bool {
  [lower, upper] = boxes_of(figures, "stairs") else return false
  head = end_pointed_to(figures, lower)
  end_pointed_to(figures, upper) == head
    and leads_to_every_door(figures, lower, squares_beyond(lower)[1 - head])
    and leads_to_every_door(figures, upper, squares_beyond(upper)[head])
}

// Whether I can get to 80 cm of a wall. Only in one of the stairs' rooms can anything be in my way.
pub fn can_walk_to(figures: [Figure], wall: Box) -> Bool {
  for floor, flight in boxes_of(figures, "stairs") {
    room = boxes_of(figures, "room").first_where(room => room.holds(flight) and room.holds(wall))
      else continue
    head = end_pointed_to(figures, flight)
    start = squares_beyond(flight)[if floor == 0 { 1 - head } else { head }]
    return walk(start, room, flight).any(square => contact(square, wall) == square.width())
  }

  true
}

test "I can climb the example's stairs, and get from them to every door" {
  set_time_limit(120s)
  sketches = find_sketches(parse(two_floor_example), Settings {})
  pages = sketches.map(sketch => read_figures(page.svg(sketch, 1)))
  expect pages.map(figures => has_usable_stairs(figures)) == [true, true, true, true]
}

// A home like those that the builder sees, with a hall of 6 to 12 square meters and a landing of 6
// to 10.
fn ordinary_home(edit rng: Rng) -> Text {
  """
    shape: {rng.between(2, 4)} by {rng.between(2, 4)}
    room: Hall, {rng.between(6, 12)}, entrance
    room: Living room, {rng.between(18, 30)}
    room: Kitchen, {rng.between(9, 15)}
    room: Deck, {rng.between(8, 14)}, outdoor
    room: Landing, {rng.between(6, 10)}, upstairs
    room: Main bedroom, {rng.between(13, 20)}, private, upstairs
    room: Bedroom, {rng.between(9, 13)}, private, upstairs
    room: Bathroom, {rng.between(4, 7)}, private, upstairs
    stairs: Hall, Landing
    must: Kitchen adjoins Deck
    must: Main bedroom faces water
    wish: Living room adjoins Hall
    wish: Bathroom adjoins Landing
    wish: Bathroom overlies Kitchen
    """
}

test "an ordinary home gets four sketches, and I can use the stairs in each" (seed: u32) {
  set_time_limit(120s)
  var rng = random.new(seed)
  sketches =
    find_sketches(parse(ordinary_home(edit rng)), Settings { runs: 2, steps_per_room: 500 })
  pages = sketches.map(sketch => read_figures(page.svg(sketch, 1)))
  expect pages.map(figures => has_usable_stairs(figures)) == [true, true, true, true]
}
